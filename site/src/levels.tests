import ./plan { read_code }
import ./search { Search }

test "each level's route makes a rest with its last poke, and not before" {
  level = levels[each(0..levels.size)]
  var heap = level.start
  for poke in level.route {
    expect not level.kettle.fit(heap).is_rest()
    heap = heap.poked(poke)?.after else panic("the route has a poke that's refused")
  }

  expect level.kettle.fit(heap).is_rest()
}

test "no level can be won in fewer pokes than its par" {
  set_time_limit(120s)
  level = levels[each(0..levels.size)]
  var search = Search(level.start, level.kettle)
  expect search.advance(100_000) is :route(shortest) and shortest.size == level.par()
}

test "no two levels share a name, which is what a score is saved under" {
  expect Set.of(levels.map(level => level.name)).size == levels.size
}

test "no level's name is a code, which is what the player's own fires are saved under" {
  expect levels.all(level => read_code(level.name) is none)
}
