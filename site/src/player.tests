// What the page tests use to see and touch the canvas as a player does.
import test_tabs { BrowserTab, css, open_blank_tab, wait }
import ./heap { Heap, Poke, Side }
import ./level { parse_route }
import ./scene/camera { Camera, row_height }
import ./wording { describe_piece }

// Every frame has to be painted, so the tests make do with a few, in a small window.
pub fn open_camp() -> BrowserTab {
  tab = open_blank_tab()
  tab.resize(960, 640)
  tab.set_frame_rate(5)
  tab.visit("/")
  wait(400ms)
  tab
}

// A phone's small canvas is the quickest to paint.
pub fn open_phone(
  address: Str = "/",
  browser: Str = "tab",
  size: (Int, Int) = (360, 740),
) -> BrowserTab {
  tab = open_blank_tab(browser: browser)
  tab.resize(size.0, size.1)
  tab.set_frame_rate(5)
  tab.visit(address)
  wait(400ms)
  tab
}

// The canvas's pixel at the middle of a square.
pub fn pixel_of(tab: BrowserTab, column: F64, row: F64) -> (F64, F64) {
  box = tab.bounding_box(css("canvas"))
  camera = Camera(box.width, box.height)
  (camera.x + (column + 0.5) * camera.scale, camera.y - (row + 0.5) * row_height * camera.scale)
}

// Reads a square off the canvas, as its mark in a sketch. It's only reliable away from flames, and
// tells air from wood by the blue of the lake and the sky.
pub fn mark_at(tab: BrowserTab, column: Int, row: Int) -> Str {
  (x, y) = pixel_of(tab, F64(column), F64(row))
  var red = 0, green = 0, blue = 0
  for step in -2..=2 {
    color = tab.color_at(css("canvas"), x + F64(step) * 7.0 - 3.0, y + F64(step))
    red += color.r / 5
    green += color.g / 5
    blue += color.b / 5
  }

  if blue > green { return "." }
  if red > 220 and red - green >= 70 { return "*" }
  if red > 2 * green { "+" } else { "=" }
}

pub fn point(tab: BrowserTab, column: Int, row: Int) {
  (x, y) = pixel_of(tab, F64(column), F64(row))
  tab.point_at(css("canvas"), x, y)
}

pub fn drag_from(tab: BrowserTab, column: F64, row: F64, toward: Side) {
  (from, to) =
    (pixel_of(tab, column, row), pixel_of(tab, column + F64(toward.direction.across), row))
  tab.point_at(css("canvas"), from.0, from.1)
  tab.pointer_down()
  tab.point_at(css("canvas"), to.0, to.1)
  tab.pointer_up()
}

// A poke names a square of the settled heap, so a click on the sky first skips any turn in
// progress.
pub fn drag(tab: BrowserTab, poke: Poke) {
  point(tab, 0, 6)
  tab.pointer_down()
  tab.pointer_up()
  drag_from(tab, F64(poke.column), F64(poke.row), poke.toward)
}

pub fn play(tab: BrowserTab, route: Str) {
  for poke in parse_route(route) { drag(tab, poke) }
}

// The ways to make a poke.
pub type Gesture = drag | arrow | keys

// Does all of a gesture but its last step, which `finish` takes.
pub fn aim(tab: BrowserTab, gesture: Gesture, heap: Heap, poke: Poke) {
  piece = heap.piece_at(poke.column, poke.row) else panic("there's no log to aim")
  match gesture {
    :drag => {
      point(tab, poke.column, poke.row)
      tab.pointer_down()
      point(tab, poke.column + poke.toward.direction.across, poke.row)
    }
    :arrow => {
      end = heap.sections[if poke.toward == :left { piece.first } else { piece.last }]
      point(tab, end.column, end.row)
      point(tab, end.column + poke.toward.direction.across, end.row)
    }
    :keys => {
      for _ in heap.sections {
        if tab.texts(css(".chosen")) == [describe_piece(heap, piece)] { break }
        tab.press("down")
      }

      tab.press("shift+{poke.toward.name}")
    }
  }
}

pub fn finish(tab: BrowserTab, gesture: Gesture, poke: Poke) {
  if gesture == :arrow { tab.pointer_down() }
  if gesture == :keys { tab.press(poke.toward.name) } else { tab.pointer_up() }
}

pub fn choose_fire(tab: BrowserTab, number: Int) {
  tab.click("Choose a fire")
  tab.click(css(".fires li:nth-child({number}) button"))
}

// Asks for a hint, and returns its words.
pub fn ask(tab: BrowserTab) -> Text {
  tab.click("Hint")
  wait(100ms)
  message(tab)
}

pub fn score(tab: BrowserTab) -> Text { tab.texts(css(".score dd")).join(" of ") }
pub fn message(tab: BrowserTab) -> Text { tab.texts(css(".message [role=status]")).join("") }
