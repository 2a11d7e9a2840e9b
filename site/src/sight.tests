// Keeping the kettle and the heap in sight, on a screen that's too short for the whole page.
import test_tabs { BrowserTab, css, wait }
import ./design { built, second_supper, supper }
import ./lighting { lit }
import ./player {
  build, copy_to_draft, give, link_to, open_phone, paste_address, pixel_of, play, press_keys,
  showing,
}

with test_tabs

// The canvas always has the kettle and the whole heap in it.
fn is_in_sight(tab: BrowserTab, size: (Int, Int)) -> Bool {
  box = tab.bounding_box(css("canvas"))
  box.y >= 0.0 and box.y + box.height <= F64(size.1)
}

fn scroll_down(tab: BrowserTab) {
  tab.scroll_by(css("canvas"), 0.0, 2000.0)
  wait(200ms)
  expect tab.bounding_box(css("canvas")).y < 0.0
}

fn tap_and_wait(tab: BrowserTab, target: Str) {
  tab.tap(target)
  wait(400ms)
}

const smallest = (320, 454)

fn open_smallest_by_link() -> BrowserTab {
  tab = open_phone(size: smallest)
  follow_link(tab, supper)
  tab
}

fn follow_link(tab: BrowserTab, steps: Str) {
  paste_address(tab, link_to("Supper", steps))
  wait(400ms)
}

// A press that scrolls nothing by itself, as one that's sent by a screen reader may not.
fn press_unseen(tab: BrowserTab, target: Str) {
  tab.fire_event(target, "click")
  wait(400ms)
}

test "a win leaves the fire in sight, and the next one opens in sight" {
  set_time_limit(120s)
  size = each((375, 553), (360, 600), (320, 454))
  tab = open_phone(size: size)
  (from, to) = (pixel_of(tab, 6.0, 2.0), pixel_of(tab, 5.0, 2.0))
  tab.finger_down(css("canvas"), from.0, from.1)
  tab.finger_move(css("canvas"), to.0, to.1)
  tab.finger_up()
  wait(2s)
  expect tab.is_focused("Next fire") and is_in_sight(tab, size)
  scroll_down(tab)
  tap_and_wait(tab, "Next fire")
  expect showing(tab) == "Fire 2 of 18 Ashes to Ashes, 0 of 1" and is_in_sight(tab, size)
}

test "a fire that's lit opens in sight, and so does its new version" {
  set_time_limit(120s)
  size = each((360, 640), (375, 553))
  tab = open_phone(size: size)
  tab.tap("Build a fire")
  build(tab, supper)
  scroll_down(tab)
  tab.type("Name", "Supper")
  tap_and_wait(tab, "Light it")
  expect showing(tab) == "Your fire Supper, 0 of 2" and is_in_sight(tab, size)
  tab.tap("Build a fire")
  build(tab, "e3x e3-f3 g3-h3")
  scroll_down(tab)
  tap_and_wait(tab, "Replace “Supper”")
  tap_and_wait(tab, "Replace")
  expect showing(tab) == "Your fire Supper, 0 of 3" and is_in_sight(tab, size)
}

type Way =
  | list
  | same_fire
  | deletion
  | link
  | same_link
  | reload
  | lighting
  | renaming
  | leaving
  | reload_of_draft
  | link_over_draft

test "however you come to a fire, and however you left it, it opens in sight" {
  set_time_limit(300s)
  route = each("c2<", "b3> e3>")
  tab = open_smallest_by_link()
  var unseen = List<Way>()
  for way in Way.all {
    follow_link(tab, supper)
    tab.press("r")
    play(tab, route)
    wait(2s)
    if way is :lighting | :renaming | :leaving | :reload_of_draft | :link_over_draft {
      copy_to_draft(tab)
    }

    scroll_down(tab)
    if way is :list | :same_fire | :deletion { press_unseen(tab, "Choose a fire") }
    match way {
      :list => tab.click(css(".fires li:last-child button"))
      :same_fire => tab.click(css(".tile[aria-current=true]"))
      :deletion => {
        tab.click("Delete Supper")
        tab.click("Delete")
      }
      :link => follow_link(tab, second_supper)
      :same_link | :link_over_draft => follow_link(tab, supper)
      :reload | :reload_of_draft => tab.reload()
      :lighting => tab.tap("Light it")
      :renaming => tab.tap("Replace “Supper”")
      :leaving => tab.press("escape")
    }

    wait(1s)
    expect tab.count(css(".panel")) == 1
    if not is_in_sight(tab, smallest) { unseen.push(way) }
  }

  expect unseen == []
}

test "any win is in sight, from wherever the page was, and Enter then takes up what it offers" {
  set_time_limit(120s)
  (is_mine, is_scrolled, is_covered) = (each(false, true), each(false, true), each(false, true))
  tab = if is_mine { open_smallest_by_link() } else { open_phone(size: smallest) }
  if is_mine { press_keys(tab, "h right") }
  if is_scrolled { scroll_down(tab) }
  press_keys(tab, if is_mine { "h right" } else { "h left" })
  if is_covered { tab.click("How to play") }
  wait(2s)
  if is_covered { tab.press("escape") }
  expect tab.count(css(".won")) == 1 and is_in_sight(tab, smallest)
  if is_covered { return }

  scroll_down(tab)
  tab.press("enter")
  wait(400ms)
  if is_mine {
    expect tab.is_visible("The link is copied.")
  } else {
    expect tab.is_visible("Ashes to Ashes") and is_in_sight(tab, smallest)
  }
}

test "the page stays where you scroll it, through play, a new name and after a win" {
  set_time_limit(120s)
  tab = open_smallest_by_link()
  for keys in ["h right", "z", "h right r", "h right h right"] {
    scroll_down(tab)
    press_keys(tab, keys)
    wait(2s)
    expect is_in_sight(tab, smallest) == (tab.count(css(".won")) == 1)
  }

  scroll_down(tab)
  give(tab, 1, lit("Tea", built(supper)))
  wait(2s)
  expect showing(tab) == "Your fire Tea, 2 of 2" and not is_in_sight(tab, smallest)
}
