// Where half-played fires are kept. Each has a key of its own, so that neither another tab's save
// nor another fire's bad data can touch it.
import ./attempt { Attempt }
import ./level { Level, read_route, write_route }
import ./levels { levels }

pub const pokes_prefix = "pokes/"
const last_fire_key = "last fire"

fn key_of(level: Level) -> Text { pokes_prefix + level.name }

pub fn save(attempt: Attempt) {
  pokes = if attempt.is_half_played() { some(write_route(attempt.pokes)) } else { none }
  _ = Storage.set(:local, key_of(attempt.level), pokes)
  mark_as_last(attempt.level)
}

pub fn load(level: Level) -> Attempt {
  saved = Storage.get(:local, key_of(level)) else return Attempt(level)
  pokes = read_route(saved) else return Attempt(level)
  Attempt.resumed(level, pokes)
}

pub fn count_pokes() -> List<Int> { levels.map(level => load(level).pokes.size) }

pub fn mark_as_last(level: Level) { _ = Storage.set(:local, last_fire_key, level.name) }

// The fire that was last picked or played, if that's half played.
pub fn fire_to_resume() -> Int? {
  name = try Storage.get(:local, last_fire_key)
  index = try levels.find_where(level => level.name == name)
  if load(levels[index]).is_half_played() { index } else { none }
}
