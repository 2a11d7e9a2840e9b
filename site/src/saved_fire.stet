// One of the player's own fires, as the browser keeps it.
import ./attempt { Attempt }
import ./level { Level, read_route, write_route }
import ./lighting { level_of }
import ./plan { Plan }
import ./seal { sealed, unsealed }
import ./search { wins }

// Fires are listed by their numbers.
pub data SavedFire { number: Int, level: Level }

pub fn SavedFire.text(self) -> Text {
  sealed("{@number}/{@level.id()}/{write_route(@level.route)}/{@level.name}")
}

// Searching again for par could take seconds for each fire. So the route is only played through,
// and it's the seal that shows that this is the heap and the route that were found together.
pub fn SavedFire.read(text: Str) -> SavedFire? {
  claim if result is some(fire) { wins(fire.level.start, fire.level.kettle, fire.level.route) }

  inside = try unsealed(text)
  (number, after_number) = inside.cut('/')
  (code, after_code) = (try after_number).cut('/')
  (route, name) = (try after_code).cut('/')
  level = level_of(try Plan.read(try name, code), try read_route(route))
  var attempt = Attempt(level)
  for poke in level.route { _ = try attempt.poke(poke) }

  if level.route.is_empty() or attempt.outcome() != :won { return none }
  SavedFire { number: try number.to_int(), level }
}
