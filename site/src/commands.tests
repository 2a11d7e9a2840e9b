import test_tabs { css, wait }
import ./heap { Side }
import ./night { night_fires }
import ./piece { pieces }
import ./player { Gesture, aim, choose_fire, finish, message, open_camp, play, point, score }

with test_tabs

test "a fire can be won with the keyboard alone" {
  tab = open_camp()
  tab.press("left")
  expect message(tab) == "Choose a log first, with the up and down keys."
  for key in ["down", "down", "down", "up"] { tab.press(key) }
  expect tab.texts(css(".chosen")) == ["Row 3, from column 7: wood, wood."]
  tab.press("left")
  wait(2s)
  tab.press("enter")
  expect tab.texts(css(".heading h2")) == ["Ashes to Ashes"]
  for key in ["down", "left", "right", "z"] { tab.press(key) }
  expect score(tab) == "1 of 1"
  tab.press("r")
  expect score(tab) == "0 of 1"
}

test "a key that's held pokes once" {
  tab = open_camp()
  tab.press("down")
  tab.key_down("left")
  tab.key_repeat("left")
  tab.key_up("left")
  expect score(tab) == "1 of 1"
}

test "a key ends a drag, so letting go doesn't poke again" {
  tab = open_camp()
  point(tab, 3, 2)
  tab.pointer_down()
  point(tab, 2, 2)
  tab.press("left")
  point(tab, 1, 2)
  tab.pointer_up()
  expect score(tab) == "1 of 1"
}

test "keys don't reach the fire through a dialog" {
  tab = open_camp()
  tab.press("down")
  tab.click("Choose a fire")
  tab.press("left")
  tab.press("escape")
  expect score(tab) == "0 of 1"
  tab.press("left")
  expect score(tab) == "1 of 1"
}

test "a refusal goes once another log is chosen" {
  tab = open_camp()
  advice = message(tab)
  for key in ["left", "down"] { tab.press(key) }
  expect message(tab) == advice
}

test "a poke that's refused doesn't cost the hint" {
  tab = open_camp()
  choose_fire(tab, 5)
  tab.press("h")
  hint = message(tab)
  play(tab, "c1>")
  expect message(tab) == "That log has no room to slide that way."
  tab.press("down")
  expect message(tab) == hint
}

test "whatever is refused, the advice or the hint is back when the next log is chosen" {
  set_time_limit(120s)
  (has_hint, heap) = (each(false, true), night_fires[9].start)
  tab = open_camp()
  choose_fire(tab, 10)
  if has_hint { tab.press("h") }
  before = message(tab)
  for piece in pieces(heap.sections) {
    for side in Side.all.filter(way => not heap.can_slide(piece, way)) {
      poke = heap.poke_for(piece, side)
      for gesture in [Gesture.drag, Gesture.keys] {
        aim(tab, gesture, heap, poke)
        finish(tab, gesture, poke)
        expect message(tab) == "That log has no room to slide that way."
        if gesture == :keys { tab.press("up") } else { point(tab, 2, 2) }
        expect message(tab) == before and score(tab) == "0 of 4"
      }
    }
  }
}
