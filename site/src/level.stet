// One puzzle: a heap, and a kettle that waits above it.
import ./heap { Heap, Poke }
import ./kettle { Kettle }
import ./sketch

// `route` is one of the shortest ways to win, which the tests confirm by searching.
pub data Level { name: Text, advice: Text, kettle: Kettle, start: Heap, route: List<Poke> }

pub fn Level.par(self) -> Int { @route.size }

const middle = Kettle { left: 3, right: 5 }

pub fn Level.new(name: Str, advice: Str, heap: Str, route: Str, kettle: Kettle = middle) -> Level {
  sections = sketch.parse(heap) else panic("a level's sketch can't be read")
  start = Heap.of(sections) else panic("a level's logs overlap")
  Level { name, advice, kettle, start, route: parse_route(route) }
}

// A poke is written as its square, named as on a chessboard, and then its direction.
pub fn parse_route(route: Str) -> List<Poke> {
  route.words().list().map(word => Poke {
    column: word[0] - 'a',
    row: word[1] - '1',
    toward: if word[2] == '<' { :left } else { :right },
  })
}
