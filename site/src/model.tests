// Plays random heaps against a second version of the rules, which keeps a grid of squares and
// shares no code with the first.
import random
import ./design { Design, Span }
import ./heap { Heap, Poke, Side, Turn, heap_of }
import ./kettle { Kettle }
import ./night { night_fires }
import ./piece { pieces }
import ./plan { code_of, read_code }
import ./section { Section, Stage }

// A square with no fuel is air.
data Square { log: Int = 0, fuel: Int = 0 }
data Grid { squares: List<Square> = List.filled(9 * 5, Square {}) }

fn Grid.read(sketch: Str) -> Grid {
  var grid = Grid {}
  lines = sketch.words().list()
  for down, line in lines {
    for x, mark in line.bytes {
      fuel = ".+*=".find(mark) else panic("not a mark")
      grid.squares[(lines.size - 1 - down) * 9 + x] = Square { log: min(fuel, 1), fuel }
    }
  }

  grid.renumber()
  grid.fall()
  grid
}

// What the real rules have in each square, and which of their pieces it belongs to.
fn grid_of(sections: [Section]) -> Grid {
  var grid = Grid {}
  for number, piece in pieces(sections) {
    for section in sections[piece.first..=piece.last] {
      fuel = match section.stage {
        :wood => 3
        :blazing => 2
        :fading => 1
        :ash => panic("a piece has ash in it")
      }

      grid.squares[section.row * 9 + section.column] = Square { log: number + 1, fuel }
    }
  }

  grid.renumber()
  grid
}

fn Grid.at(self, x: Int, y: Int) -> Square {
  if 0 <= x < 9 and 0 <= y < 5 { @squares[y * 9 + x] } else { Square {} }
}

fn Grid.shift(edit self, x: Int, y: Int, dx: Int, dy: Int) -> Bool {
  log = @at(x, y).log
  if log == 0 { return false }
  var left = x, right = x, lifted = self
  while @at(left - 1, y).log == log { left -= 1 }
  while @at(right + 1, y).log == log { right += 1 }
  for from in left..=right { lifted.squares[y * 9 + from] = Square {} }
  for from in left..=right {
    if not (0 <= from + dx < 9) or y + dy < 0 or lifted.at(from + dx, y + dy).fuel > 0 {
      return false
    }

    lifted.squares[(y + dy) * 9 + from + dx] = @at(from, y)
  }

  self = lifted
  true
}

// Every grid that a push on any square can make, before anything falls.
fn Grid.slides(self) -> Set<Grid> {
  var found = Set<Grid>()
  for index in 0..45 {
    for dx in [-1, 1] {
      var grid = self
      if not grid.shift(index % 9, index / 9, dx, 0) { continue }
      grid.renumber()
      found.add(grid)
    }
  }

  found
}

fn Grid.fall(edit self) {
  for _ in 0..5 {
    for index in 0..45 { _ = @shift(index % 9, index / 9, 0, -1) }
  }

  @renumber()
}

fn Grid.burn(edit self) {
  before = copy self
  for index in 0..45 {
    (x, y) = (index % 9, index / 9)
    around = [(x - 1, y), (x + 1, y), (x, y - 1), (x, y + 1)]
      .filter(place => place.1 >= 0)
      .map(place => before.at(place.0, place.1).fuel)
    if around.has(0) and (around.has(1) or around.has(2)) { @squares[index].fuel -= 1 }
    if @squares[index].fuel <= 0 { @squares[index] = Square {} }
  }

  @renumber()
}

// Each piece gets its own number, so that two halves of a log don't join up when they meet again.
// They're numbered in order, so grids that have the same pieces are equal.
fn Grid.renumber(edit self) {
  before = copy self
  var log = 0
  for index, square in before.squares {
    if square.fuel == 0 { continue }
    if before.at(index % 9 - 1, index / 9).log != square.log { log += 1 }
    @squares[index].log = log
  }
}

// The highest filled row of a column, or -1.
fn Grid.top(self, x: Int) -> Int { [0, 1, 2, 3, 4].last_where(y => @at(x, y).fuel > 0) else -1 }

fn Grid.holds(self, kettle: Kettle) -> Bool {
  rim = @top(kettle.left)
  var has_ember = false
  for x in kettle.left..=kettle.right {
    fuel = @at(x, @top(x)).fuel
    is_foot = x == kettle.left or x == kettle.right
    if is_foot and (@top(x) != rim or fuel != 3) { return false }
    if not is_foot and @top(x) >= rim { return false }
    if fuel is 1 | 2 { has_ember = true }
  }

  has_ember
}

fn random_sketch(edit rng: random.Rng) -> Text {
  var sketch = ""
  for _ in 0..rng.between(2, 5) {
    for _ in 0..9 { sketch.push("....========*+"[rng.below(14)]) }
    sketch.add(" ")
  }

  sketch
}

// A few turns of aimless play on a random heap.
pub fn random_turns(seed: u32) -> List<Turn> {
  var rng = random.new(seed)
  var heap = heap_of(random_sketch(edit rng)), turns = List<Turn>()
  for _ in 0..5 {
    pokes = heap.pokes()
    if pokes.is_empty() { break }
    turn = heap.poked(pokes[rng.below(pokes.size)]) else panic("a listed poke was refused")
    heap = turn.after
    turns.push(turn)
  }

  turns
}

test "pokes do what they do on a plain grid" (seed: u32) {
  var rng = random.new(seed)
  sketch = random_sketch(edit rng)
  var heap = heap_of(sketch), grid = Grid.read(sketch)
  expect grid_of(heap.sections) == grid
  for _ in 0..40 {
    poke = Poke { column: rng.below(9), row: rng.below(5), toward: Side.all[rng.below(2)] }
    has_slid = grid.shift(poke.column, poke.row, if poke.toward == :left { -1 } else { 1 }, 0)
    expect has_slid == (heap.poked(poke) is not none)
    turn = heap.poked(poke) else continue
    grid.renumber()
    expect grid_of(turn.slid) == grid
    grid.fall()
    expect grid_of(turn.landed) == grid
    grid.burn()
    expect grid_of(turn.burnt) == grid
    grid.fall()
    expect grid_of(turn.after.sections) == grid
    heap = turn.after
  }
}

test "the pokes that are listed reach all that any push on the grid does, once each" (seed: u32) {
  var rng = random.new(seed)
  var heap = heap_of(random_sketch(edit rng))
  for _ in 0..6 {
    turns = heap.pokes().map(poke => heap.poked(poke) else panic("a listed poke was refused"))
    expect turns.size == grid_of(heap.sections).slides().size
    expect Set.of(turns.map(turn => grid_of(turn.slid))) == grid_of(heap.sections).slides()
    if turns.is_empty() { return }
    heap = turns[rng.below(turns.size)].after
  }
}

test "on a plain grid, trying every push first wins each fire at its par" {
  set_time_limit(300s)
  fire = night_fires[each(0..night_fires.size)]
  expect fewest_pokes(grid_of(fire.start.sections), fire.kettle, fire.par()) == fire.par()
}

pub fn can_win_within(heap: Heap, kettle: Kettle, most: Int) -> Bool {
  fewest_pokes(grid_of(heap.sections), kettle, most) is not none
}

// Unlike the real search, this gives up on no grid, however burnt.
fn fewest_pokes(start: Grid, kettle: Kettle, most: Int) -> Int? {
  var grids = Set.of([start])
  for pokes in 1..=most {
    var next = Set<Grid>()
    for from in grids {
      for slid in from.slides() {
        var grid = copy slid
        grid.fall()
        grid.burn()
        grid.fall()
        if grid.holds(kettle) { return pokes }
        next.add(grid)
      }
    }

    grids = next
  }

  none
}

// Returns false, and lays nothing, if a square is taken.
fn Grid.lay(edit self, y: Int, left: Int, right: Int) -> Bool {
  for x in left..=right {
    if @at(x, y).fuel > 0 { return false }
  }

  for x in left..=right { @squares[y * 9 + x] = Square { log: 99, fuel: 3 } }
  true
}

test "building does what it does on a plain grid, and a code is the same just when that is" (
  seed: u32,
) {
  var rng = random.new(seed), design = Design.empty(), grid = Grid {}
  for _ in 0..40 {
    (code_before, grid_before) = (code_of(design), copy grid)
    (x, y) = (rng.below(9), rng.below(5))
    here = grid.at(x, y)
    match rng.below(4) {
      0 => {
        _ = design.remove(x, y)
        for edit square in grid.squares {
          if square.log == here.log { square = Square {} }
        }
      }
      1 => {
        fuel = 1 + rng.below(3)
        design.set_stage(x, y, [Stage.fading, :blazing, :wood][fuel - 1])
        if here.fuel > 0 { grid.squares[y * 9 + x].fuel = fuel }
      }
      else => {
        span = Span { row: y, left: x, right: min(x + rng.below(5), 8) }
        is_laid = (design.lay(span).size > 0) catch _ { false }
        expect is_laid == grid.lay(y, x, span.right)
      }
    }

    grid.renumber()
    grid.fall()
    expect grid_of(design.heap.sections) == grid
    expect read_code(code_of(design)).map(again => grid_of(again.heap.sections)) == grid
    expect (code_of(design) == code_before) == (grid == grid_before)
  }
}
