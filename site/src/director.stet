// Works out what each frame shows, from the state of play and the time.
import ./draft
import ./forecast { Forecast, forecast_of }
import ./game
import ./heap { Side }
import ./night { night_fires }
import ./piece { Piece }
import ./scene/marks { Choice, plumb_lines }
import ./scene/motes { Motes }
import ./scene/picture { Picture }
import ./scene/pose { Pose, poses_of }
import ./scene/rig { Hanging }
import ./section { rows }
import ./toolbox
import ./workshop

const midnight = 0.5

pub fn first_picture() -> Picture {
  Picture { night: night(), hanging: Hanging { kettle: game.fire.kettle, feet: waiting_height() } }
}

pub fn advance(edit picture: Picture, seconds: F64) {
  game.play_on(seconds)
  picture.night += (night() - picture.night) * min(seconds * 2.0, 1.0)
  if workshop.is_open {
    show_draft(edit picture, seconds)
  } else {
    show_play(edit picture, seconds)
  }

  if Window.matches_media("(prefers-reduced-motion: reduce)") {
    picture.motes = Motes()
  } else {
    stir(edit picture, seconds)
  }
}

fn show_play(edit picture: Picture, seconds: F64) {
  picture.choice = current_choice()
  picture.poses = current_poses(picture.choice)
  picture.hint = current_hint()
  picture.tool_span = none
  show_aim(edit picture, seconds)
  move_kettle(edit picture, seconds)
}

fn show_draft(edit picture: Picture, seconds: F64) {
  draft.play_on(seconds)
  (heap, kettle) = (draft.design.heap, draft.design.kettle)
  picture.choice = none
  picture.poses = draft.playback.poses() else poses_of(heap.sections)
  picture.hint = none
  picture.tool_span = toolbox.span
  picture.forecast = Forecast {}
  picture.poker.withdraw(seconds)
  picture.hanging.kettle = kettle
  picture.hanging.approach(height_over(rows - 1), false, seconds)
  picture.plumb_lines = plumb_lines(heap, kettle)
}

fn show_aim(edit picture: Picture, seconds: F64) {
  aim = aim_of(picture.choice)
  picture.forecast = forecast_for(aim) else Forecast {}
  if (if game.is_still { aim } else { game.playback.sliding() }) is some((piece, side)) {
    picture.poker.push(piece, side, picture.poses, seconds)
  } else {
    picture.poker.withdraw(seconds)
  }
}

fn aim_of(choice: Choice?) -> (Piece, Side)? { (try choice?.piece, try choice?.aim) }

fn forecast_for(aim: (Piece, Side)?) -> Forecast? {
  (piece, side) = try aim
  forecast_of(try game.heap.poked(game.heap.poke_for(piece, side)))
}

fn move_kettle(edit picture: Picture, seconds: F64) {
  lines = plumb_lines(game.heap, game.fire.kettle)
  is_won = game.outcome == :won
  height = if is_won { lines[0].landing } else { waiting_height() }
  picture.hanging.kettle = game.fire.kettle
  picture.hanging.approach(height, is_won, seconds)
  picture.plumb_lines = if game.is_undecided and game.is_still { lines } else { [] }
}

// Moves all that's only there for the look of it.
fn stir(edit picture: Picture, seconds: F64) {
  picture.seconds += seconds
  picture.motes.rise_from(picture.poses, game.playback.motion() == :landing, seconds)
  picture.motes.steam_from(picture.hanging.spout(), picture.hanging.boil, seconds)
  picture.motes.advance(seconds)
}

// The player's own fires burn at midnight.
fn night() -> F64 {
  game.fire_index.map(index => F64(index) / F64(night_fires.size - 1)) else midnight
}

// The kettle waits higher over a taller heap.
fn waiting_height() -> F64 {
  height_over(game.fire.start.sections.map(section => section.row).max() else 0)
}

fn height_over(top_row: Int) -> F64 { -2.9 - 0.5 * F64(top_row) }

fn current_poses(choice: Choice?) -> List<Pose> {
  if game.playback.poses() is some(moving) { return moving }
  var poses = poses_of(game.heap.sections)
  if choice is some(held) {
    pull = game.hand.pull(game.heap)
    for index in held.piece.first..=held.piece.last { poses[index].x += pull }
  }

  poses
}

fn current_choice() -> Choice? {
  if not (game.is_undecided and game.is_still) { return none }
  piece = try game.hand.piece(game.heap)
  Choice {
    piece,
    sides: Side.all.filter(side => game.heap.can_slide(piece, side)),
    aim: game.hand.aim(game.heap),
  }
}

fn current_hint() -> (Piece, Side)? {
  some(:next(poke, _)) = game.hint else return none
  (try game.heap.piece_at(poke.column, poke.row), poke.toward)
}
