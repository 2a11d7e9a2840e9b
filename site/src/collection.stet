// The player's own fires. Each has a key of its own, so that neither another tab's save nor
// another fire's bad data can touch it.
import storage
import worker
import ./fire { Fire }
import ./lighting { Lighting, light }
import ./plan { Plan }
import ./replacement { Obstacle, Replacement }
import ./saved_fire { SavedFire }

const prefix = "fire/"

var stored = read_stored()
live other_tabs = storage.watch(prefix, on.outside_change: read_again())

// Fires that the browser wouldn't store, which last for this visit.
var unsaved = List<SavedFire>()
pub live has_failed = not @unsaved.is_empty()

live all = (@stored + @unsaved).sorted_by(saved => saved.place())
pub live fires = @all.map(saved => saved.fire)

fn key_of(fire: Fire) -> Text { prefix + fire.id() }

fn read_stored() -> List<SavedFire> {
  Storage.keys(:local).filter(key => key.starts_with(prefix)).filter_map(key => {
    saved = try SavedFire.read(try Storage.get(:local, key))
    if key_of(saved.fire) == key { some(saved) } else { none }
  })
}

fn read_again() {
  found = read_stored()
  @unsaved.retain(saved => not found.any(other => other.fire.code == saved.fire.code))
  @stored = found
}

pub fn find(code: Text?) -> Fire? { @fires.first_where(fire => fire.code == code) }

// A worker searches, so that the page can keep drawing. If none can be loaded, the page has to.
pub fn check(plan: Plan) -> Lighting {
  read_again()
  if find(plan.code) is some(known) { return :lit(known) }
  (await worker.run(() => light(plan))) else light(plan)
}

// Returns the fire as it's kept, which has its old name if it was here already.
pub fn add(fire: Fire) -> Fire {
  read_again()
  known = find(fire.code)
  if known is none {
    @unsaved.push(SavedFire { number: (@all.last()?.number else 0) + 1, fire })
  }

  store_unsaved()
  known else fire
}

// Fails if the list as it now stands, in any tab, rules the replacement out.
pub fn successor(replacement: Replacement) -> SavedFire {
  read_again()
  replacement.successor(@all)
}

// The new version is stored before the old one goes, and never just kept for this visit.
pub fn replace(replacement: Replacement) -> Fire {
  // Nothing is removed until a fire has been stored.
  claim before Storage.set(_, _, text) {
    text is not none or any Storage.set(_, _, kept) returned true { kept is not none }
  }

  // A new version counts only if the old one has gone.
  claim if succeeds and not replacement.is_renaming() {
    any Storage.set(_, key, text) returned true {
      key == key_of(replacement.former) and text is none
    }
  }

  saved = successor(replacement)
  if not Storage.set(:local, key_of(saved.fire), saved.text()) { fail Obstacle.not_stored }
  if not replacement.is_renaming() and not Storage.set(:local, key_of(replacement.former), none) {
    _ = Storage.set(:local, key_of(saved.fire), none)
    fail Obstacle.not_stored
  }

  @unsaved.retain(other => other.fire.code != replacement.former.code)
  store_unsaved()
  saved.fire
}

pub fn store_unsaved() {
  for saved in @unsaved { _ = Storage.set(:local, key_of(saved.fire), saved.text()) }
  read_again()
}

// That may make room for a fire that's unsaved.
pub fn remove(fire: Fire) {
  _ = Storage.set(:local, key_of(fire), none)
  @unsaved.retain(saved => saved.fire.code != fire.code)
  store_unsaved()
}
