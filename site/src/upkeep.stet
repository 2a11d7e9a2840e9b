// Adding, deleting and replacing your own fires, and what each means for their scores, their pokes
// and the fire in play.
import ./collection
import ./fire { Fire }
import ./game
import ./replacement { Replacement }
import ./scoreboard
import ./shelf

// A fire that's there already is only opened.
pub fn add_and_open(lit: Fire) {
  // This may bring back the fire in play, after another tab deleted it. Its pokes went with it, so
  // the ones that still show here mustn't come back too. Once it's added, there's no telling.
  was_gone = game.is_gone
  game.open(collection.add(lit), are_pokes_stale: was_gone)
}

// The fire goes last, so that there's as much room as can be for one that's unsaved.
pub fn delete_fire(fire: Fire) {
  require fire.is_mine()

  forget_progress(fire)
  collection.remove(fire)
  if fire.id() == game.fire.id() { game.open(copy scoreboard.fire_to_start_on) }
}

// A fire that's only renamed isn't opened again, since that would start a won or lost one afresh.
pub fn replace_fire(replacement: Replacement) {
  fire = collection.replace(replacement)
  if replacement.is_renaming() { return }
  forget_both_versions(replacement)
  game.open(fire)
}

// A damaged copy of the new version may have left a score or pokes.
fn forget_both_versions(replacement: Replacement) {
  forget_progress(replacement.former)
  forget_progress(replacement.draft)
}

fn forget_progress(fire: Fire) {
  scoreboard.forget(fire)
  shelf.forget(fire)
}
