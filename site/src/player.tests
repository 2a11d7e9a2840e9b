// What the page tests use to see and touch the page as a player does. A helper that only one file
// needs stays in that file.
import test_tabs { BrowserTab, css, open_blank_tab, wait }
import ./design { Design, built, span_of, supper }
import ./fire { Fire, parse_route }
import ./heap { Heap, Poke, Side }
import ./lighting { lit }
import ./link { write_link }
import ./plan { code_of }
import ./saved_fire { SavedFire }
import ./scene/camera { Camera, row_height }
import ./wording { describe_piece, describe_scene }

// Opening the page

pub fn open_camp() -> BrowserTab { open_sized("/", "tab", (960, 640)) }

// A phone's small canvas is the quickest to paint.
pub fn open_phone(
  address: Str = "/",
  browser: Str = "tab",
  size: (Int, Int) = (360, 740),
) -> BrowserTab {
  open_sized(address, browser, size)
}

// Every frame has to be painted, so the tests make do with a few, in a small window.
fn open_sized(address: Str, browser: Str, size: (Int, Int)) -> BrowserTab {
  tab = open_blank_tab(browser: browser)
  tab.resize(size.0, size.1)
  tab.set_frame_rate(5)
  tab.visit(address)
  wait(400ms)
  tab
}

// Supper is the only fire of your own, and it's in play with no score or pokes.
pub fn open_supper() -> BrowserTab {
  tab = open_phone()
  give(tab, 1, lit("Supper", built(supper)))
  pick_mine(tab, 1)
  tab
}

// The page goes back to the top at its first frame.
pub fn reload(tab: BrowserTab) {
  tab.reload()
  wait(400ms)
}

// The canvas and the keys

// The canvas's pixel at the middle of a square.
pub fn pixel_of(tab: BrowserTab, column: F64, row: F64) -> (F64, F64) {
  box = tab.bounding_box(css("canvas"))
  camera = Camera(box.width, box.height)
  (camera.x + (column + 0.5) * camera.scale, camera.y - (row + 0.5) * row_height * camera.scale)
}

// Reads a square off the canvas, as its mark in a sketch. It's only reliable away from flames, and
// tells air from wood by the blue of the lake and the sky.
pub fn mark_at(tab: BrowserTab, column: Int, row: Int) -> Str {
  (x, y) = pixel_of(tab, F64(column), F64(row))
  var red = 0, green = 0, blue = 0
  for step in -2..=2 {
    color = tab.color_at(css("canvas"), x + F64(step) * 7.0 - 3.0, y + F64(step))
    red += color.r / 5
    green += color.g / 5
    blue += color.b / 5
  }

  if blue > green { return "." }
  if red > 220 and red - green >= 70 { return "*" }
  if red > 2 * green { "+" } else { "=" }
}

pub fn shows(tab: BrowserTab, design: Design) -> Bool {
  scene_of(tab.name_of(css("canvas"))) == scene_of(describe_scene(design.heap, design.kettle))
}

// The feet, and then the logs in the order of their words, which the order of laying doesn't
// change.
fn scene_of(description: Str) -> List<Text> {
  description.split('.').map(part => Text(part.trim())).sorted()
}

pub fn point(tab: BrowserTab, column: Int, row: Int) {
  (x, y) = pixel_of(tab, F64(column), F64(row))
  tab.point_at(css("canvas"), x, y)
}

pub fn drag_from(tab: BrowserTab, column: F64, row: F64, toward: Side) {
  (from, to) =
    (pixel_of(tab, column, row), pixel_of(tab, column + F64(toward.direction.across), row))
  tab.point_at(css("canvas"), from.0, from.1)
  tab.pointer_down()
  tab.point_at(css("canvas"), to.0, to.1)
  tab.pointer_up()
}

// A poke names a square of the settled heap, so a click on the sky first skips any turn in
// progress.
pub fn drag(tab: BrowserTab, poke: Poke) {
  point(tab, 0, 6)
  tab.pointer_down()
  tab.pointer_up()
  drag_from(tab, F64(poke.column), F64(poke.row), poke.toward)
}

pub fn play(tab: BrowserTab, route: Str) {
  for poke in parse_route(route) { drag(tab, poke) }
}

// The ways to make a poke.
pub type Gesture = drag | arrow | keys

// Does all of a gesture but its last step, which `finish` takes.
pub fn aim(tab: BrowserTab, gesture: Gesture, heap: Heap, poke: Poke) {
  piece = heap.piece_at(poke.column, poke.row) else panic("there's no log to aim")
  match gesture {
    :drag => {
      point(tab, poke.column, poke.row)
      tab.pointer_down()
      point(tab, poke.column + poke.toward.direction.across, poke.row)
    }
    :arrow => {
      end = heap.sections[if poke.toward == :left { piece.first } else { piece.last }]
      point(tab, end.column, end.row)
      point(tab, end.column + poke.toward.direction.across, end.row)
    }
    :keys => {
      for _ in heap.sections {
        if tab.texts(css(".chosen")) == [describe_piece(heap, piece)] { break }
        tab.press("down")
      }

      tab.press("shift+{poke.toward.name}")
    }
  }
}

pub fn finish(tab: BrowserTab, gesture: Gesture, poke: Poke) {
  if gesture == :arrow { tab.pointer_down() }
  if gesture == :keys { tab.press(poke.toward.name) } else { tab.pointer_up() }
}

pub fn press_keys(tab: BrowserTab, keys: Str) {
  for key in keys.words() { tab.press(key) }
}

// Presses Tab until the focus is on the target.
pub fn tab_to(tab: BrowserTab, target: Str) {
  for _ in 0..20 {
    if not tab.is_focused(target) { tab.press("tab") }
  }
}

// The panel

pub fn score(tab: BrowserTab) -> Text { tab.texts(css(".score dd")).join(" of ") }
pub fn message(tab: BrowserTab) -> Text { tab.texts(css(".message [role=status]")).join("") }
pub fn alerts(tab: BrowserTab) -> List<Text> { tab.texts(css(".message [role=alert]")) }
pub fn showing(tab: BrowserTab) -> Text { "{tab.texts(css(".heading hgroup"))[0]}, {score(tab)}" }

// Asks for a hint, and returns its words.
pub fn ask(tab: BrowserTab) -> Text {
  tab.click("Hint")
  wait(100ms)
  message(tab)
}

// The list of fires

pub fn choose_fire(tab: BrowserTab, number: Int) {
  tab.click("Choose a fire")
  tab.click(css(".fires li:nth-child({number}) button"))
}

pub fn pick_mine(tab: BrowserTab, place: Int) {
  tab.click("Choose a fire")
  tab.click(css(".mine li:nth-child({place}) .tile"))
}

pub fn delete_mine(tab: BrowserTab, name: Str) {
  tab.click("Choose a fire")
  tab.click("Delete {name}")
  tab.click("Delete")
}

// Puts these scores in storage, by their fires' ids, as another tab would.
pub fn give_scores(tab: BrowserTab, scores: [(Text, Int)]) {
  entries = scores.map(((id, pokes)) => "\"{id}\":{pokes}").join(",")
  tab.store(:local, "scores", `{"best":{` + entries + "}}")
}

// Puts a fire in storage, as another tab would.
pub fn give(tab: BrowserTab, number: Int, fire: Fire) {
  tab.store(:local, "fire/{fire.id()}", SavedFire { number, fire }.text())
}

// Each of your fires as the list has it, and then the night's stars.
pub fn listed(tab: BrowserTab) -> List<Text> {
  tab.click("Choose a fire")
  var lines = List<Text>()
  for index, words in tab.texts(css(".mine .tile")) {
    lines.push("{words}, {tab.name_of(css(".mine li:nth-child({index + 1}) .stars"))}")
  }

  lines.push(tab.texts(css("dialog .muted"))[0].cut('.').0)
  tab.click("Close")
  lines
}

pub const no_stars = "You have 0 of 54 stars"

// The builder

// Makes the steps that `built` reads, with the mouse. "e1x" removes a log, and "e1=" makes wood.
pub fn build(tab: BrowserTab, steps: Str) {
  for step in steps.words() {
    tool = tool_for(step)
    if tab.texts(css(".tools [aria-pressed=true]")) != [tool] { tab.click(tool) }
    span = span_of(if tool == "Lay" { step } else { step[..2] })
    point(tab, span.left, span.row)
    tab.pointer_down()
    if span.right != span.left { point(tab, span.right, span.row) }
    tab.pointer_up()
  }
}

pub fn tool_for(step: Str) -> Text {
  match step[step.size - 1] {
    '*' => "Blazing"
    '+' => "Fading"
    '=' => "Wood"
    'x' => "Remove"
    else => "Lay"
  }
}

pub fn copy_to_draft(tab: BrowserTab) {
  tab.click("Build a fire")
  tab.click(css(".copy"))
}

pub fn light_as(tab: BrowserTab, name: Str) {
  tab.type("Name", name)
  tab.click("Light it")
  wait(100ms)
}

pub fn build_and_light(tab: BrowserTab, name: Str, steps: Str) {
  tab.click("Build a fire")
  tab.click("Clear the hearth")
  build(tab, steps)
  light_as(tab, name)
}

pub fn press_replace(tab: BrowserTab) {
  tab.click(css("button.replace"))
  wait(100ms)
}

pub fn verdict(tab: BrowserTab) -> Text { tab.texts(css(".verdict")).join("") }

// Links

pub fn link_to(name: Str, steps: Str) -> Text { "/#" + write_link(name, code_of(built(steps))) }

pub fn copied_link(tab: BrowserTab) -> Text { "/#" + (tab.copied()?.cut('#').1 else "") }

// Puts a link in an open tab's address bar, which doesn't load the page again.
pub fn paste_address(tab: BrowserTab, link: Str) { tab.visit(link) }
