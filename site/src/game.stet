// The state of play, and all that a player can do to it.
import worker
import ./attempt { Attempt, Outcome }
import ./collection
import ./fire { Fire }
import ./hand { Hand, Spot }
import ./heap { Side }
import ./hint { Hint, hint_for, hint_on_route }
import ./night { night_fires }
import ./playback { Playback }
import ./scoreboard
import ./shelf

pub type Notice = blocked | nothing_chosen | thinking | hint(Hint)

pub var fire = shelf.fire_to_resume(night_fires + collection.fires) else scoreboard.fire_to_start_on

// How many times a fire has been opened, even if it was the one in play.
pub var openings = 0

// Its place in the night, which the player's own fires don't have.
pub live fire_index = night_fires.find_where(it => it.id() == @fire.id())

// After the last fire comes any that was skipped.
pub live next_index = match @fire_index {
  some(index) if index + 1 < night_fires.size => some(index + 1)
  some(_) => scoreboard.first_unwon
  none => none
}

// Another tab has deleted or replaced this fire. It can be played on, but nothing is saved for it.
pub live is_gone = @fire.is_mine() and @listed_name is none
live listed_name = collection.find(@fire.code)?.name

pub var attempt = shelf.load(@fire)
pub live heap = @attempt.heap
pub live is_undecided = @attempt.outcome() == :undecided

// A poke takes effect at once, and the picture catches up, so a quick player never has to wait.
pub var playback = Playback.idle()
pub live is_still = @playback.motion() is none

// The outcome isn't announced until the fire has been seen to settle.
pub live outcome = if @is_still { @attempt.outcome() } else { Outcome.undecided }

pub var hand = Hand()
live chosen_piece = @hand.piece(@heap)

// A hint lasts until the heap changes. A refusal covers its words until another log is chosen.
pub var hint: Hint? = none
var refusal: Notice? = none

live advice: Notice? = if ask_for_hint.running {
  :thinking
} else {
  @hint.map(given => Notice.hint(given))
}

pub live notice = @refusal else @advice

task forget_refusal {
  restart on @chosen_piece

  @refusal = none
}

// What Start over has just cleared, which Undo can bring back.
var cleared: Attempt? = none

// A fire that's renamed, in this tab or another, plays on just as it was.
task follow_renaming {
  restart on @listed_name

  name = @listed_name else return
  @fire.name = name
  @attempt = @attempt.renamed(name)
  @cleared = @cleared.map(before => before.renamed(name))
}

pub live has_pokes = not @attempt.pokes.is_empty()
pub live can_undo = @has_pokes or @cleared is not none

// These are checked after every event of every page test.
tested claim @attempt.fire == @fire
tested claim if @cleared is some(before) { before.fire == @fire and not @has_pokes }

// A refusal is true for as long as it shows.
tested claim if @notice == :nothing_chosen { @chosen_piece is none }

tested claim if @notice == :blocked {
  @chosen_piece is some(piece)
    and not (@heap.can_slide(piece, :left) and @heap.can_slide(piece, :right))
}

pub fn is_in_play(other: Fire) -> Bool { other.id() == @fire.id() and @is_undecided }

// The fire that's in play keeps its pokes, whatever another tab has saved for it, unless those
// `are_pokes_stale`. Any other is loaded from the shelf.
pub fn open(opened: Fire, are_pokes_stale: Bool = false) {
  @openings += 1
  shelf.mark_as_last(opened)
  if is_in_play(opened) and not are_pokes_stale { return }
  @fire = opened
  @attempt = shelf.load(opened)
  drop_everything()
}

// `pull` is how far the piece has already been dragged.
pub fn poke_chosen(side: Side, pull: F64 = 0.0) {
  if not @is_undecided { return }
  piece = @chosen_piece else {
    @refusal = :nothing_chosen
    return
  }

  poke = @heap.poke_for(piece, side)
  turn = @attempt.poke(poke) else {
    @refusal = :blocked
    return
  }

  @playback = Playback(turn, pull)
  @cleared = none
  @hand.follow(turn.after, piece)
  clear_notice()
  if @attempt.outcome() == :won and not @is_gone { scoreboard.record(@attempt) }
  save_pokes()
}

// Shows what a poke would do, or why it would be refused.
pub fn look_ahead(side: Side) {
  if not @is_undecided { return }
  piece = @chosen_piece else {
    @refusal = :nothing_chosen
    return
  }

  @hand.point_at_arrow(@heap, side)
  @refusal = if @heap.can_slide(piece, side) { none } else { :blocked }
}

fn save_pokes() {
  if not @is_gone { shelf.save(@attempt) }
}

pub fn take_back() {
  if @can_undo { go_back_to(@cleared else @attempt.undone(1)) }
}

pub fn start_over() {
  if not @has_pokes { return }
  before = copy @attempt
  go_back_to(Attempt(@fire))
  @cleared = before
}

fn go_back_to(take earlier: Attempt) {
  @attempt = earlier
  save_pokes()
  drop_everything()
}

// Forgets whatever was about the heap that has just been replaced.
fn drop_everything() {
  @cleared = none
  @playback = Playback.idle()
  @hand = Hand()
  clear_notice()
}

fn clear_notice() {
  ask_for_hint.stop()
  @hint = none
  @refusal = none
}

pub action ask_for_hint() {
  skip if running

  if not @is_undecided { return }
  @refusal = none
  hand_when_asked = copy @hand
  @hint = hint_on_route(@attempt) else await search_for_hint()
  @refusal = none  // One that came during the search would hide the answer.

  // A player who has reached for a log during the search keeps it.
  if @hand != hand_when_asked { return }
  if @hint is some(:next(poke, _)) and @heap.piece_at(poke.column, poke.row) is some(piece) {
    @hand.choose(piece)
  }
}

// A worker searches, so that the page can keep drawing. If none can be loaded, the page has to.
fn search_for_hint() -> Hint {
  asked = copy @attempt
  (await worker.run(() => hint_for(asked))) else hint_for(asked)
}

pub fn play_on(seconds: F64) {
  if not @is_still { @playback.advance(seconds) }
}

// A press takes hold of the log that's drawn there, and skips the rest of the last turn, so that
// it's held where it really is.
pub fn press(spot: Spot) {
  if not @is_undecided { return }
  if @playback.section_at(spot) is some(index) {
    @hand.take_hold(@heap, spot, index)
  } else {
    @hand.press(@heap, spot)
  }

  @playback = Playback.idle()
}

pub fn move_to(spot: Spot) { @hand.move_to(@heap, spot) }
pub fn choose_next(step: Int) { @hand.choose_next(@heap, step) }
pub fn let_go() { @hand.let_go() }

pub fn release() {
  pull = @hand.pull(@heap)
  if @hand.release(@heap) is some(side) { poke_chosen(side, pull: pull) }
}
