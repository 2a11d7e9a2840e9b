import ./design { built, second_supper, supper }
import ./lighting { lit }

fn saved(number: Int, name: Str, steps: Str) -> SavedFire {
  SavedFire { number, fire: lit(name, built(steps)) }
}

test "the draft takes the old fire's number, and its name if it has none" {
  (listed, draft) = (saved(4, "Supper", supper), lit("My fire", built(second_supper)))
  (name, kept) = each<(Text?, Str)>((none, "Supper"), ("Tea", "Tea"), ("My fire", "My fire"))
  replacement = Replacement { former: listed.fire, draft, name }
  expect replacement.successor([saved(1, "Lunch", "{supper} e1+"), listed])
    == saved(4, kept, second_supper)
}

test "a fire that has gone isn't replaced, and nor is one by another's twin" {
  (first, second) = (saved(1, "Supper", supper), saved(2, "Tea", second_supper))
  replacement = Replacement { former: first.fire, draft: second.fire, name: none }
  expect replacement.successor([]) fails Obstacle.gone
  expect replacement.successor([second]) fails Obstacle.gone
  expect replacement.successor([first, second]) fails Obstacle.twin("Tea")
}

test "a fire that shares its number keeps its place, however often it's replaced" {
  var all = [saved(1, "A", supper), saved(1, "B", "{supper} e1+")].sorted_by(it => it.place())
  names = all.map(it => it.fire.name)
  at = each(0, 1)
  for steps in [second_supper, "{second_supper} e1+", "a1 {supper}"] {
    replacement = Replacement { former: all[at].fire, draft: lit("", built(steps)), name: none }

    all[at] = SavedFire.read(replacement.successor(all).text()) else panic("it can't be read")
    expect all.sorted_by(it => it.place()).map(it => it.fire.name) == names
  }
}
