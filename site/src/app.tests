import test_tabs { TestColor, css, wait }
import ./player {
  choose_fire, mark_at, message, open_camp, open_phone, pixel_of, play, point, score,
}

with test_tabs

test "the canvas shows the first heap under an evening sky" {
  tab = open_camp()
  sky = tab.color_at(css("canvas"), 300.0, 5.0)
  expect sky.a == 255 and sky.b > sky.r
  expect [1, 2, 3, 5, 6, 7, 8].map(column => mark_at(tab, column, 2)).join("") == ".==.==."
  expect [3, 4, 5].map(column => mark_at(tab, column, 0)).join("") == "***"
}

test "dragging the right log wins the first fire, and the panel keeps count" {
  tab = open_camp()
  expect score(tab) == "0 of 1"
  expect tab.texts(css(".ledger li")) == ["12 wood", "3 embers", "0 ash"]
  expect tab.count(css(".met")) == 2 and not tab.has_text(css(".met"), "same height")
  play(tab, "h3<")
  wait(2s)
  expect score(tab) == "1 of 1" and tab.is_visible("The kettle's on!")
  expect tab.texts(css(".ledger li")) == ["8 wood", "7 embers", "0 ash"]
  expect tab.count(css(".met")) == 3 and tab.has_text(css(".met"), "same height")
  expect [2, 3, 4, 5].map(column => mark_at(tab, column, 0)).join("") == "**+*"
  play(tab, "c3<")
  expect score(tab) == "1 of 1"
}

test "each line of the checklist shows its own need" {
  (number, unmet) =
    each((3, "A dip between them, with a bare ember"), (1, "Both supports at the same height"))
  tab = open_camp()
  choose_fire(tab, number)
  expect tab.texts(css(".needs li:not(.met)")) == ["Not yet: {unmet}"]
}

test "a click on a log's arrow pokes it, and Undo and Start over take pokes back" {
  tab = open_camp()
  start = tab.name_of(css("canvas"))
  expect tab.is_disabled("Undo") and tab.is_disabled("Start over")
  point(tab, 7, 2)
  point(tab, 8, 2)
  tab.pointer_down()
  tab.pointer_up()
  after_one = tab.name_of(css("canvas"))
  expect after_one.ends_with("Row 3, from column 8: wood, wood.")
  play(tab, "c3<")
  tab.click("Undo")
  expect score(tab) == "1 of 1" and tab.name_of(css("canvas")) == after_one
  play(tab, "c3<")
  tab.click("Start over")
  expect score(tab) == "0 of 1" and tab.name_of(css("canvas")) == start
  expect tab.is_enabled("Undo") and tab.is_disabled("Start over")
}

test "Undo straight after Start over brings all the pokes back" {
  tab = open_camp()
  choose_fire(tab, 6)
  play(tab, "c1> b3>")
  before = tab.name_of(css("canvas"))
  for _ in 0..2 { tab.press("r") }
  expect score(tab) == "0 of 3"
  tab.click("Undo")
  expect score(tab) == "2 of 3" and tab.name_of(css("canvas")) == before
  expect tab.stored(:local, "pokes/The Big Kettle") == "c1> b3>"
  tab.click("Undo")
  expect score(tab) == "1 of 3"
  tab.press("r")
  play(tab, "c1<")
  tab.click("Undo")
  expect score(tab) == "0 of 3" and tab.is_disabled("Undo")
}

test "another fire or a reload makes Start over final, but a refusal or the same fire doesn't" {
  set_time_limit(120s)
  tab = open_camp()
  choose_fire(tab, 5)
  play(tab, "c3<")
  tab.press("r")
  play(tab, "c1>")
  choose_fire(tab, 5)
  expect score(tab) == "0 of 2" and tab.is_enabled("Undo")
  if each(false, true) { tab.reload() } else { choose_fire(tab, 6) }

  expect tab.is_disabled("Undo")
  choose_fire(tab, 5)
  expect score(tab) == "0 of 2" and tab.is_disabled("Undo")
}

test "a blocked poke is explained, and costs nothing" {
  tab = open_camp()
  play(tab, "b2>")
  before = tab.name_of(css("canvas"))
  play(tab, "f2<")
  expect message(tab) == "That log has no room to slide that way."
  expect score(tab) == "1 of 1" and tab.name_of(css("canvas")) == before
}

test "an interrupted touch pokes nothing, and a second finger is ignored" {
  tab = open_camp()
  (from, to, other) = (pixel_of(tab, 7.0, 2.0), pixel_of(tab, 6.0, 2.0), pixel_of(tab, 2.0, 1.0))
  tab.finger_down(css("canvas"), from.0, from.1)
  tab.finger_move(css("canvas"), to.0, to.1)
  tab.cancel_touch()
  expect score(tab) == "0 of 1"
  tab.finger_down(css("canvas"), from.0, from.1)
  tab.finger_move(css("canvas"), to.0, to.1)
  tab.finger_down(css("canvas"), other.0, other.1, finger: 2)
  tab.finger_up(finger: 2)
  expect score(tab) == "0 of 1"
  tab.finger_up()
  wait(2s)
  expect tab.is_visible("The kettle's on!")
}

test "the kettle comes down onto a rest, and goes back up after Undo" {
  tab = open_camp()
  (x, y) = pixel_of(tab, 4.0, 3.7)
  expect not is_enamel(tab.color_at(css("canvas"), x, y))
  play(tab, "g3<")
  wait(3s)
  expect is_enamel(tab.color_at(css("canvas"), x, y))
  tab.click("Undo")
  wait(1s)
  expect not is_enamel(tab.color_at(css("canvas"), x, y))
}

fn is_enamel(color: TestColor) -> Bool { color.g > color.r + 30 }

test "the page and its dialogs fit a phone" {
  tab = open_phone(size: (340, 640))
  expect not tab.overflows_horizontally(css("html"))
  for (button, words) in [
    ("How to play", "never burns again"),
    ("How to play", "The hammer opens your draft"),
    ("How to play", "takes that fire's place in the list"),
    ("Choose a fire", "18. First Light"),
  ] {
    tab.click(button)
    expect tab.has_text(css("dialog"), words) and not tab.overflows_horizontally(css("dialog"))
    tab.click("Close")
  }
}

test "the sound stays off after a reload" {
  tab = open_camp()
  tab.click("Turn sound off")
  tab.reload()
  tab.click("Turn sound on")
  expect tab.is_visible("Turn sound off")
}

test "a fire that has burnt flat says so, and takes no more pokes until Undo" {
  tab = open_camp()
  choose_fire(tab, 2)
  play(tab, "b1< b2>")
  wait(2s)
  expect message(tab).starts_with("No tea from this one There isn't enough wood left")
  play(tab, "c2<")
  expect score(tab) == "2 of 1" and tab.is_disabled("Hint")
  tab.click("Undo")
  play(tab, "b2<")
  expect tab.name_of(css("canvas")).contains("Row 2, from column 1:")
}

test "a fire that has gone out says so, and gives no hint until Undo" {
  tab = open_camp()
  choose_fire(tab, 6)
  play(tab, "b3> c2< f1>")
  wait(2s)
  expect message(tab)
    == "No tea from this one The last ember has gone out. Undo a poke or two, or start over."
  expect tab.is_disabled("Hint") and tab.count(css(".lost")) == 1
  tab.click("Undo")
  expect score(tab) == "2 of 3" and tab.is_enabled("Hint") and tab.count(css(".lost")) == 0
}

test "no run of clicks and keys breaks the page" {
  set_time_limit(120s)
  tab = open_camp()
  tab.run_random_steps(40)
  expect tab.count(css("canvas")) == 1
}
