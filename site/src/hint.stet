// Advice on what to do next.
import ./attempt { Attempt }
import ./heap { Poke }
import ./search { Finding }

// `to_go` counts the poke itself. A fire is only called hopeless once every poke has been tried.
pub type Hint = next(poke: Poke, to_go: Int) | go_back(pokes: Int, is_hopeless: Bool)

// Someone who has kept to the level's own route needs no search.
pub fn hint_on_route(attempt: Attempt) -> Hint? {
  made = attempt.pokes.size
  if pokes_on_route(attempt) < made { return none }
  :next(try attempt.level.route.get(made), attempt.level.par() - made)
}

pub fn hint_from(finding: Finding, attempt: Attempt) -> Hint {
  if finding is :route(pokes) { return :next(pokes[0], pokes.size) }
  :go_back(attempt.pokes.size - pokes_on_route(attempt), finding == :no_route)
}

fn pokes_on_route(attempt: Attempt) -> Int {
  for index, poke in attempt.pokes {
    if attempt.level.route.get(index) != poke { return index }
  }

  attempt.pokes.size
}
