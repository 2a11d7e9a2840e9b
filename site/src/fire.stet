// One puzzle: a heap, and a kettle that waits above it.
import ./heap { Heap, Poke }
import ./kettle { Kettle }
import ./name { Name }
import ./section { square_name }
import ./sketch

// `route` is one of the shortest ways to win, which for the night's fires the tests confirm by
// searching. Only the player's own fires have a `code`.
pub data Fire {
  name: Name,
  advice: Text,
  kettle: Kettle,
  start: Heap,
  route: List<Poke>,
  code: Text? = none,
}

pub fn Fire.par(self) -> Int { @route.size }
pub fn Fire.is_mine(self) -> Bool { @code is not none }

// What a fire's score and pokes are saved under. The player's own fires may share a name.
pub fn Fire.id(self) -> Text {
  claim if @code is some(code) { result == code } else { result == @name }

  @code else @name
}

// Every search on one of the player's own fires gives up once it has met this many heaps.
pub const most_heaps_for_mine = 100_000

pub fn Fire.most_heaps(self) -> Int? {
  if @is_mine() { most_heaps_for_mine } else { none }
}

const middle = Kettle { left: 3, right: 5 }

pub fn Fire.new(name: Name, advice: Str, heap: Str, route: Str, kettle: Kettle = middle) -> Fire {
  sections = sketch.parse(heap) else panic("a fire's sketch can't be read")
  start = Heap.of(sections) else panic("a fire's logs overlap")
  Fire { name, advice, kettle, start, route: parse_route(route) }
}

// For a route that's in the source.
pub fn parse_route(route: Str) -> List<Poke> {
  read_route(route) else panic("a route can't be read")
}

// A poke is written as its square and then its direction.
pub fn write_route(pokes: [Poke]) -> Text {
  pokes
    .map(poke => {
      arrow = if poke.toward == :left { "<" } else { ">" }
      "{square_name(poke.column, poke.row)}{arrow}"
    })
    .join(" ")
}

// Returns none if any word isn't a poke.
pub fn read_route(route: Str) -> List<Poke>? {
  var pokes = List<Poke>()
  for word in route.words() {
    if word.bytes is not ['a'..='z', '1'..='9', '<' | '>'] { return none }
    pokes.push(Poke {
      column: word[0] - 'a',
      row: word[1] - '1',
      toward: if word[2] == '<' { :left } else { :right },
    })
  }

  pokes
}
