import ./burning { burn }
import ./piece { pieces }
import ./sketch { drawn, sketched }

fn settled(sketch: Str) -> Text { drawn(settle(sketched(sketch))) }

test "a log falls all the way to the ground" { expect settled("=*= . . .") == "=*=" }

test "one section under either end holds up a whole log" {
  expect settled("==== . =") == "==== ="
  expect settled("==== . ...+") == "==== ...+"
}

test "a stack falls in its order, and a short log drops into a gap" {
  expect settled("..* ..== . ==..==") == "..* ======"
}

test "a log that burns through splits, and only its loose half falls" {
  burnt = burn(sketched("==++=== ="))
  expect pieces(burnt).map(piece => piece.length()) == [1, 2, 3]
  expect drawn(settle(burnt)) == "=* =...*=="
}

test "logs that come to lie end to end are still separate" {
  expect pieces(settle(sketched("..== ==..=="))).size == 3
}
