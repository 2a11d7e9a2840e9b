// Advice on what to do next.
import ./attempt { Attempt }
import ./fire { Fire }
import ./heap { Heap, Poke }
import ./scores { near_par }
import ./search { Finding, Search, is_true, takes_more_than, wins }

// A search gives up after this many heaps, unless a win for two stars may still turn up.
const heaps_to_try = 1000

// `to_go` counts the poke itself. A fire is only called hopeless once every poke has been tried.
pub type Hint = next(poke: Poke, to_go: Int) | go_back(pokes: Int, is_hopeless: Bool) | too_tangled

pub fn hint_for(attempt: Attempt) -> Hint {
  // Nobody is told to undo while playing on can earn two stars.
  claim every route: List<Poke> {
    if result is :go_back(_, _) and wins(attempt.heap, attempt.fire.kettle, route) {
      attempt.pokes.size + route.size > attempt.fire.route.size + 2
    }
  }

  // Off the fire's route, a poke that's offered is the first of a shortest win.
  claim match result {
    :next(poke, to_go) => result == hint_on_route(attempt) or any route: List<Poke> {
      is_true(:route(route), attempt.heap, attempt.fire.kettle)
        and route.first() == poke
        and route.size == to_go
    }
    :go_back(undos, is_hopeless) => 0 <= undos <= attempt.pokes.size
      and (not is_hopeless or is_true(:no_route, attempt.heap, attempt.fire.kettle))

    // Only a search on the player's own fire gives up, and only short of the last two-star win.
    :too_tangled => attempt.fire.code is not none
      and search_from(attempt) is :tangled(ruled_out)
      and attempt.pokes.size + ruled_out < attempt.fire.route.size + 2
  }

  claim if hint_on_route(attempt) is some(on_route) { result == on_route }
  claim if result is :go_back(_, is_hopeless) { is_hopeless == (search_from(attempt) == :no_route) }

  if hint_on_route(attempt) is some(hint) { return hint }
  finding = search_from(attempt)
  if finding is :route(pokes) { return :next(pokes[0], pokes.size) }
  if finding is :tangled(_) { return :too_tangled }
  :go_back(fewest_undos(attempt), finding == :no_route)
}

// After the undos that a hint asks for, the next hint offers a poke, and after fewer it doesn't.
pub proof fn undos_are_just_enough(attempt: Attempt, undos: Int) {
  require attempt.fire.route.size > 0
  claim if hint_for(attempt) returns :go_back(asked, _) and 0 <= undos <= asked {
    asked <= attempt.pokes.size
      and if hint_for(attempt.undone(undos)) returns next {
        (next is :next(_, _)) == (undos == asked)
      }
  }
}

fn search_from(attempt: Attempt) -> Finding {
  look_for_win(attempt.heap, attempt.fire, spare_pokes(attempt))
}

// How many more pokes would still earn two stars.
fn spare_pokes(attempt: Attempt) -> Int {
  max(attempt.fire.par() + near_par - attempt.pokes.size, 0)
}

fn look_for_win(heap: Heap, fire: Fire, spare: Int) -> Finding {
  claim is_true(result, heap, fire.kettle)
  claim if result == :unfinished { takes_more_than(spare, heap, fire.kettle) }
  claim if result is :tangled(ruled_out) { fire.code is not none and 0 <= ruled_out < spare }

  var search = Search(heap, fire.kettle, most_heaps: fire.most_heaps())
  finding = search.advance(heaps_to_try)
  if finding is :route(_) | :no_route { finding } else { search.try_all_within(spare) }
}

// Someone who has kept to the fire's own route needs no search.
pub fn hint_on_route(attempt: Attempt) -> Hint? {
  spec route = attempt.fire.route
  claim if attempt.pokes.is_prefix_of(route) and attempt.pokes.size < route.size {
    result is some(:next(poke, to_go))
      and poke == route[attempt.pokes.size]
      and attempt.pokes.size + to_go == route.size
  } else {
    result is none
  }

  if not attempt.fire.route.starts_with(attempt.pokes) { return none }
  made = attempt.pokes.size
  :next(try attempt.fire.route.get(made), attempt.fire.par() - made)
}

// With every poke undone, a fire is back on its route.
fn fewest_undos(attempt: Attempt) -> Int {
  claim result == attempt.pokes.size
    or (0 < result < attempt.pokes.size and has_poke_to_offer(attempt.undone(result)))
  claim every fewer in 1..result { not has_poke_to_offer(attempt.undone(fewer)) }

  // A log that's shuffled to and fro makes the same heaps again, and each needs only one search.
  var dead_ends = Set<(Heap, Int)>()
  for undos in 1..attempt.pokes.size {
    invariant every fewer in 1..undos { not has_poke_to_offer(attempt.undone(fewer)) }
    invariant every end in dead_ends { look_for_win(end.0, attempt.fire, end.1) is not :route(_) }

    earlier = attempt.undone(undos)
    is_new = dead_ends.add((copy earlier.heap, spare_pokes(earlier)))
    if hint_on_route(earlier) is not none { return undos }
    if is_new and search_from(earlier) is :route(_) { return undos }
  }

  attempt.pokes.size
}

spec fn has_poke_to_offer(attempt: Attempt) -> Bool {
  hint_on_route(attempt) is not none
    or look_for_win(attempt.heap, attempt.fire, spare_pokes(attempt)) is :route(_)
}
