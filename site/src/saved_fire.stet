// One of the player's own fires, as the browser keeps it.
import ./attempt { Attempt }
import ./level { Level, read_route, write_route }
import ./lighting { level_of }
import ./name { Name, default_name }
import ./plan { Plan }
import ./seal { sealed, unsealed }
import ./search { wins }

// Fires are listed by their numbers. Two tabs may give out the same one, and then codes decide. A
// fire that has replaced one of those is still `listed_as` the code that it replaced.
pub data SavedFire { number: Int, level: Level, listed_as: Text? = none }

pub fn SavedFire.place(self) -> (Int, Text) { (@number, @listed_as else @level.id()) }

pub fn SavedFire.text(self) -> Text {
  place = if @listed_as is some(code) { "{@number} {code}" } else { "{@number}" }
  sealed("{place}/{@level.id()}/{write_route(@level.route)}/{@level.name}")
}

// Searching again for par could take seconds for each fire. So the route is only played through,
// and it's the seal that shows that this is the heap and the route that were found together.
pub fn SavedFire.read(text: Str) -> SavedFire? {
  claim if result is some(saved) {
    wins(saved.level.start, saved.level.kettle, saved.level.route)
  }

  inside = try unsealed(text)
  (place, after_place) = inside.cut('/')
  (number, listed_as) = place.cut(' ')
  (code, after_code) = (try after_place).cut('/')
  (route, name) = (try after_code).cut('/')

  // A name with too many code points was saved before there was a limit, and counts as blank.
  plan = try Plan.read(Name.of(try name) else default_name, code)
  level = level_of(plan, try read_route(route))
  var attempt = Attempt(level)
  for poke in level.route { _ = try attempt.poke(poke) }

  if level.route.is_empty() or attempt.outcome() != :won { return none }
  SavedFire { number: try number.to_int(), level, listed_as: listed_as.map(it => Text(it)) }
}
