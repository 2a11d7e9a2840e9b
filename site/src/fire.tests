import ./heap { Side }
import ./section { Column, Row }

test "any route reads back as it was written" (squares: List<(Column, Row, Side)>) {
  pokes = squares.map(((column, row, toward)) => Poke { column, row, toward })
  expect read_route(write_route(pokes)) == pokes
}

test "a route with a word that isn't a poke can't be read" {
  word = each("c", "c1", "c1^", "c0>", "C1>", "c1>>", "c11>", "é>", "soot")
  expect read_route("c1> {word} b3>") is none
}
