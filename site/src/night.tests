import ./plan { read_code }
import ./search { Search }

test "each fire's route makes a rest with its last poke, and not before" {
  fire = night_fires[each(0..night_fires.size)]
  var heap = fire.start
  for poke in fire.route {
    expect not fire.kettle.fit(heap).is_rest()
    heap = heap.poked(poke)?.after else panic("the route has a poke that's refused")
  }

  expect fire.kettle.fit(heap).is_rest()
}

test "no fire can be won in fewer pokes than its par" {
  set_time_limit(120s)
  fire = night_fires[each(0..night_fires.size)]
  var search = Search(fire.start, fire.kettle)
  expect search.advance(100_000) is :route(shortest) and shortest.size == fire.par()
}

test "no two fires share a name, which is what a score is saved under" {
  expect Set.of(night_fires.map(fire => fire.name)).size == night_fires.size
}

test "no fire's name is a code, which is what the player's own fires are saved under" {
  expect night_fires.all(fire => read_code(fire.name) is none)
}
