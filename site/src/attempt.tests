import ./fire { parse_route }
import ./night { night_fires }

pub fn attempt_after(fire: Fire, route: Str) -> Attempt {
  var attempt = Attempt(fire)
  for poke in parse_route(route) { _ = attempt.poke(poke) }
  attempt
}

test "a poke at nothing isn't counted, and nor is one after the kettle has landed" {
  attempt = attempt_after(night_fires[0], "a1> g3< c3<")
  expect attempt.outcome() == :won
  expect attempt.pokes == parse_route("g3<")
}

test "a fire goes out if its last two embers crumble together" {
  fire = Fire("Damp", "", "== ===...++", "")
  expect attempt_after(fire, "").outcome() == :undecided
  expect attempt_after(fire, "a2>").outcome() == :lost(:gone_out)
}

test "a fire burns flat when its last raised wood falls, unless it has gone out too" {
  (sketch, ruin) = each(("..== ===....*", Ruin.burnt_flat), ("..== ===....++", Ruin.gone_out))
  fire = Fire("Low", "", sketch, "")
  expect attempt_after(fire, "").outcome() == :undecided
  expect attempt_after(fire, "c2>").outcome() == :lost(ruin)
  expect attempt_after(fire, "c2> d1>") == attempt_after(fire, "c2>")
}

// This many key presses would take minutes in a browser.
test "Undo goes all the way back, even after more than a thousand pokes" {
  set_time_limit(120s)
  var attempt = Attempt(night_fires[13]), earlier = List<Attempt>()
  for poke in parse_route("c4> d4< ".repeat(501)) {
    earlier.push(attempt)
    expect attempt.poke(poke) is not none
  }

  while earlier.pop() is some(before) {
    attempt = attempt.undone(1)
    expect attempt == before
  }

  expect attempt.pokes.size == 0
}

test "saved pokes are all made again, unless one is refused or they end the fire" {
  (route, kept) =
    each(("b2< a2>", 2), ("b2< a5>", 0), ("b2< a2<", 0), ("b2>", 0), ("b2> c2<", 0), ("b1< b2>", 0))
  expect Attempt.resumed(night_fires[1], parse_route(route)).pokes.size == kept
}
