// One of the player's own fires, as the browser keeps it.
import ./attempt { Attempt }
import ./fire { Fire, read_route, write_route }
import ./lighting { fire_of }
import ./name { Name, default_name }
import ./plan { Plan }
import ./seal { sealed, unsealed }
import ./search { wins }

// Fires are listed by their numbers. Two tabs may give out the same one, and then codes decide. A
// fire that has replaced one of those is still `listed_as` the code that it replaced.
pub data SavedFire { number: Int, fire: Fire, listed_as: Text? = none }

pub fn SavedFire.place(self) -> (Int, Text) { (@number, @listed_as else @fire.id()) }

pub fn SavedFire.text(self) -> Text {
  place = if @listed_as is some(code) { "{@number} {code}" } else { "{@number}" }
  sealed("{place}/{@fire.id()}/{write_route(@fire.route)}/{@fire.name}")
}

// Searching again for par could take seconds for each fire. So the route is only played through,
// and it's the seal that shows that this is the heap and the route that were found together.
pub fn SavedFire.read(text: Str) -> SavedFire? {
  claim if result is some(saved) { wins(saved.fire.start, saved.fire.kettle, saved.fire.route) }

  inside = try unsealed(text)
  (place, after_place) = inside.cut('/')
  (number, listed_as) = place.cut(' ')
  (code, after_code) = (try after_place).cut('/')
  (route, name) = (try after_code).cut('/')

  // A name with too many code points was saved before there was a limit, and counts as blank.
  plan = try Plan.read(Name.of(try name) else default_name, code)
  fire = fire_of(plan, try read_route(route))
  var attempt = Attempt(fire)
  for poke in fire.route { _ = try attempt.poke(poke) }

  if fire.route.is_empty() or attempt.outcome() != :won { return none }
  SavedFire { number: try number.to_int(), fire, listed_as: listed_as.map(it => Text(it)) }
}
