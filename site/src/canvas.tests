import test_tabs { BrowserTab, TestColor, css, wait }
import ./attempt { attempt_after }
import ./fire { parse_route }
import ./heap { Poke, Side }
import ./night { night_fires }
import ./playback { Playback }
import ./player { choose_fire, drag_from, mark_at, open_camp, pixel_of, play, point, score }
import ./scene/camera { row_height, top_of_row }

with test_tabs

fn color_at(tab: BrowserTab, column: F64, row: F64) -> TestColor {
  (x, y) = pixel_of(tab, column, row)
  tab.color_at(css("canvas"), x, y)
}

fn has_ash(tab: BrowserTab, column: F64) -> Bool { color_at(tab, column, -0.78).b > 80 }

test "fading embers crumble to ash, and the log that they held is drawn where it fell" {
  tab = open_camp()
  choose_fire(tab, 2)
  wait(400ms)
  expect mark_at(tab, 6, 1) == "+" and mark_at(tab, 5, 2) == "=" and not has_ash(tab, 6.0)
  play(tab, "b2>")
  wait(400ms)
  expect not tab.is_visible("The kettle's on!")
  wait(2s)
  expect tab.is_visible("The kettle's on!")
  expect [1, 2, 6, 7].map(column => mark_at(tab, column, 1)).join("") == ".=**"
  expect [4.0, 5.0, 6.0, 7.0].map(column => has_ash(tab, column)) == [false, false, true, true]
  expect tab.texts(css(".ledger li")) == ["7 wood", "5 embers", "2 ash"]
  expect [".ticks i", ".ticks .ember", ".ticks .ash"].map(ticks => tab.count(css(ticks)))
    == [14, 5, 2]
}

test "a log is drawn where it's held, and goes back at once if its poke is undone" {
  tab = open_camp()
  point(tab, 7, 2)
  tab.pointer_down()
  point(tab, 8, 2)
  wait(400ms)
  expect mark_at(tab, 8, 2) == "="
  tab.pointer_up()
  tab.press("z")
  wait(250ms)
  expect mark_at(tab, 8, 2) == "." and mark_at(tab, 6, 2) == "="
}

// The mark at the end of a plumb line lies just above the top of a section.
fn has_foot_mark(tab: BrowserTab, column: F64, row: F64) -> Bool {
  color_at(tab, column + 0.12, row + 0.54).b > 130
}

test "each plumb line ends on what that foot would meet" {
  tab = open_camp()
  expect [1.0, 2.0].map(row => has_foot_mark(tab, 3.0, row)) == [false, true]
  expect [1.0, 2.0].map(row => has_foot_mark(tab, 5.0, row)) == [true, false]
}

test "a hint's chevrons are on the right log, and point the right way" {
  tab = open_camp()
  tab.set_reduced_motion(true)
  tab.click("Hint")
  wait(400ms)
  expect green_across(tab, 2.0, 2.0).is_empty()
  expect green_across(tab, 6.0, 2.0)[0] < green_across(tab, 6.0, 2.2)[0]
}

// The places across a section where it's green, from left to right.
fn green_across(tab: BrowserTab, column: F64, row: F64) -> List<F64> {
  var found = List<F64>()
  for step in -4..=4 {
    x = column + F64(step) * 0.05
    color = color_at(tab, x, row)
    if color.g > color.r + 30 { found.push(x) }
  }

  found
}

test "the flames flicker, unless the player has asked for less motion" {
  is_reduced = each(false, true)
  tab = open_camp()
  tab.set_reduced_motion(is_reduced)
  wait(400ms)
  before = color_at(tab, 4.0, 1.5)
  wait(600ms)
  expect (color_at(tab, 4.0, 1.5) == before) == is_reduced
}

test "a log that's still to fall can be dragged from where it's drawn" {
  tab = open_camp()
  choose_fire(tab, 2)
  play(tab, "b2<")
  wait(400ms)
  expect mark_at(tab, 5, 2) == "="
  drag_from(tab, 5.0, 2.0, :left)
  expect score(tab) == "2 of 1"
  expect tab.name_of(css("canvas")).contains("Row 2, from column 5:")
}

test "during a turn, a drag pokes whichever section is drawn there, unless that crumbles" {
  set_time_limit(180s)
  (number, route, last) = each((2, "", "b2<"), (12, "g2< b2<", "g3>"), (17, "d5< a2>", "d3>"))
  var attempt = attempt_after(night_fires[number - 1], route)
  turn = attempt.poke(parse_route(last)[0]) else panic("refused")
  var playback = Playback(turn, F64(turn.toward.direction.across))
  playback.advance(0.4)
  tab = open_camp()
  choose_fire(tab, number)
  play(tab, route)
  for pose in playback.poses() else panic("the turn is over") {
    (column, row) = (pose.x, -pose.y / row_height - 1.0)
    if turn.before[pose.index].is_ash() { continue }  // Old ash isn't drawn in its square.
    settled = turn.after.sections[pose.index]
    if not settled.is_ash() and pose.y == top_of_row(F64(settled.row)) { continue }
    for toward in Side.all {
      play(tab, last)
      wait(400ms)
      drag_from(tab, column, row, toward)
      poke = Poke { column: settled.column, row: settled.row, toward }
      next = if settled.is_ash() { none } else { turn.after.poked(poke)?.after }
      expect tab.name_of(css("canvas")) == describe_scene(next else turn.after, attempt.fire.kettle)
      if next is not none { tab.press("z") }
      tab.press("z")
    }
  }
}

test "a drag on thin air catches the log that's about to land there" {
  tab = open_camp()
  choose_fire(tab, 2)
  play(tab, "b2<")
  wait(400ms)
  drag_from(tab, 5.0, 1.0, :left)
  expect tab.name_of(css("canvas")).contains("Row 2, from column 5:")
}
