// Keeping the kettle and the heap in sight, on a screen that's too short for the whole page.
import test_tabs { BrowserTab, css, wait }
import ./builder { build }
import ./collection { showing }
import ./design { supper }
import ./player { open_phone, pixel_of }

with test_tabs

// The canvas always has the kettle and the whole heap in it.
fn is_in_sight(tab: BrowserTab, size: (Int, Int)) -> Bool {
  box = tab.bounding_box(css("canvas"))
  box.y >= 0.0 and box.y + box.height <= F64(size.1)
}

fn scroll_down(tab: BrowserTab) {
  tab.scroll_by(css("canvas"), 0.0, 2000.0)
  wait(200ms)
  expect tab.bounding_box(css("canvas")).y < 0.0
}

fn tap_and_wait(tab: BrowserTab, target: Str) {
  tab.tap(target)
  wait(400ms)
}

test "a win leaves the fire in sight, and the next one opens in sight" {
  set_time_limit(120s)
  size = each((375, 553), (360, 600), (320, 454))
  tab = open_phone(size: size)
  (from, to) = (pixel_of(tab, 6.0, 2.0), pixel_of(tab, 5.0, 2.0))
  tab.finger_down(css("canvas"), from.0, from.1)
  tab.finger_move(css("canvas"), to.0, to.1)
  tab.finger_up()
  wait(2s)
  expect tab.is_focused("Next fire") and is_in_sight(tab, size)
  scroll_down(tab)
  tap_and_wait(tab, "Next fire")
  expect showing(tab) == "Fire 2 of 18 Ashes to Ashes, 0 of 1" and is_in_sight(tab, size)
}

test "a fire that's lit opens in sight, and so does its new version" {
  set_time_limit(120s)
  size = each((360, 640), (375, 553))
  tab = open_phone(size: size)
  tab.tap("Build a fire")
  build(tab, supper)
  scroll_down(tab)
  tab.type("Name", "Supper")
  tap_and_wait(tab, "Light it")
  expect showing(tab) == "Your fire Supper, 0 of 2" and is_in_sight(tab, size)
  tab.tap("Build a fire")
  build(tab, "e3x e3-f3 g3-h3")
  scroll_down(tab)
  tap_and_wait(tab, "Replace “Supper”")
  tap_and_wait(tab, "Replace")
  expect showing(tab) == "Your fire Supper, 0 of 3" and is_in_sight(tab, size)
}
