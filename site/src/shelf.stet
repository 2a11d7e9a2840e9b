// Where half-played fires are kept. Each has a key of its own, so that neither another tab's save
// nor another fire's bad data can touch it.
import ./attempt { Attempt }
import ./fire { Fire, read_route, write_route }

pub const pokes_prefix = "pokes/"
const last_fire_key = "last fire"

// Pokes that the browser wouldn't store, by key. They last for this visit, unless another tab
// changes what's `stored`.
data Unsaved { pokes: Text?, stored: Text? }

var unsaved = Map<Text, Unsaved>()
pub live has_failed = @unsaved.any((_, change) => change.pokes != change.stored)

fn key_of(fire: Fire) -> Text { pokes_prefix + fire.id() }

pub fn save(attempt: Attempt) {
  pokes = if attempt.is_half_played() { some(write_route(attempt.pokes)) } else { none }
  store(key_of(attempt.fire), pokes)
  mark_as_last(attempt.fire)
}

pub fn forget(fire: Fire) { store(key_of(fire), none) }

fn store(key: Str, pokes: Text?) {
  if Storage.set(:local, key, pokes) {
    @unsaved.swap_remove(key)
  } else {
    @unsaved[key] = Unsaved { pokes, stored: Storage.get(:local, key) }
  }
}

pub fn load(fire: Fire) -> Attempt {
  saved = latest(key_of(fire)) else return Attempt(fire)
  pokes = read_route(saved) else return Attempt(fire)
  Attempt.resumed(fire, pokes)
}

fn latest(key: Str) -> Text? {
  stored = Storage.get(:local, key)
  if @unsaved.get(key) is some(change) and change.stored == stored { change.pokes } else { stored }
}

// How many pokes each of these fires is keeping, by its id.
pub fn count_pokes(fires: [Fire]) -> Map<Text, Int> {
  Map.of(fires, fire => (fire.id(), load(fire).pokes.size))
}

pub fn mark_as_last(fire: Fire) { _ = Storage.set(:local, last_fire_key, fire.id()) }

// The fire that was last picked or played, if that's half played.
pub fn fire_to_resume(fires: [Fire]) -> Fire? {
  id = try Storage.get(:local, last_fire_key)
  fire = try fires.first_where(fire => fire.id() == id)
  if load(fire).is_half_played() { fire } else { none }
}
