// Advice on what to do next.
import ./attempt { Attempt }
import ./heap { Poke }
import ./level { Level }
import ./search { Finding }

// `to_go` counts the poke itself. A fire is only called hopeless once every poke has been tried.
pub type Hint = next(poke: Poke, to_go: Int) | go_back(pokes: Int, is_hopeless: Bool)

// Someone who has kept to the level's own route needs no search.
pub fn hint_on_route(level: Level, attempt: Attempt) -> Hint? {
  made = attempt.pokes.size
  if pokes_on_route(level, attempt) < made { return none }
  :next(try level.route.get(made), level.par() - made)
}

pub fn hint_from(finding: Finding, level: Level, attempt: Attempt) -> Hint {
  if finding is :route(pokes) { return :next(pokes[0], pokes.size) }
  :go_back(attempt.pokes.size - pokes_on_route(level, attempt), finding == :no_route)
}

fn pokes_on_route(level: Level, attempt: Attempt) -> Int {
  for index, poke in attempt.pokes {
    if level.route.get(index) != poke { return index }
  }

  attempt.pokes.size
}
