// Replacing one of your fires with the draft.
import test_tabs { BrowserTab, css, wait }
import ./builder { build, press_keys, shows }
import ./collection { give, light_as, listed, no_stars, showing, verdict }
import ./design { built, second_supper, supper }
import ./lighting { lit }
import ./player { choose_fire, open_phone, play }

with test_tabs

const untouched = "Supper 1 poke, 3 of 3 stars"

// Supper is the only fire. It's been won with three stars, started over and poked once.
fn open_supper() -> BrowserTab {
  tab = open_phone()
  give(tab, 1, lit("Supper", built(supper)))
  pick_mine(tab, 1)
  play(tab, "b3> e3>")
  tab.press("r")
  play(tab, "c2<")
  tab
}

fn pick_mine(tab: BrowserTab, place: Int) {
  tab.click("Choose a fire")
  tab.click(css(".mine li:nth-child({place}) .tile"))
}

fn copy_to_draft(tab: BrowserTab) {
  tab.click("Build a fire")
  tab.click(css(".copy"))
}

fn split(tab: BrowserTab) {
  copy_to_draft(tab)
  build(tab, "e3x e3-f3 g3-h3")
}

fn press_replace(tab: BrowserTab) {
  tab.click(css("button.replace"))
  wait(100ms)
}

fn replace_as(tab: BrowserTab, name: Str) {
  tab.type("Name", name)
  press_replace(tab)
}

fn is_asking(tab: BrowserTab) -> Bool { tab.count(css("dialog.confirm")) > 0 }

test "a new version takes the old one's place and name, with no score, and leaves the next alone" {
  set_time_limit(300s)
  tab = open_supper()
  copy_to_draft(tab)
  tab.type("Left foot", "c")
  light_as(tab, "Lunch")
  play(tab, "e3>")
  pick_mine(tab, 1)
  split(tab)
  replace_as(tab, " \u{3000}")
  expect is_asking(tab) and tab.is_visible("Replace “Supper”?") and verdict(tab) == ""
  tab.click("Replace")
  expect showing(tab) == "Your fire Supper, 0 of 3"
  both: List<Text> = ["Supper, 0 of 3 stars", "Lunch, 3 of 3 stars", no_stars]
  expect listed(tab) == both
  tab.click("Build a fire")
  expect shows(tab, built(second_supper)) and tab.value("Name") == " \u{3000}"
  expect tab.is_enabled("Undo")
  tab.reload()
  tab.scroll_by(css("canvas"), 0.0, -600.0)
  expect listed(tab) == both
  pick_mine(tab, 1)
  play(tab, "c2< b3> e3>")
  expect listed(tab) == ["Supper, 3 of 3 stars", "Lunch, 3 of 3 stars", no_stars]
}

test "a renaming asks nothing, keeps the score and pokes, and goes into the link" {
  set_time_limit(300s)
  tab = open_supper()
  copy_to_draft(tab)
  replace_as(tab, " Tea ")
  for _ in 0..2 {
    expect not is_asking(tab) and showing(tab) == "Your fire Tea, 1 of 2"
    expect listed(tab) == ["Tea 1 poke, 3 of 3 stars", no_stars]
    tab.click("Copy link")
    friend = open_phone(address: "/#" + (tab.copied()?.cut('#').1 else ""), browser: "friend")
    expect showing(friend) == "Your fire Tea, 0 of 2"
    friend.close()
    tab.reload()
  }
}

test "a draft that's refused or declined leaves the fire and the draft as they were" {
  set_time_limit(300s)
  tab = open_supper()
  copy_to_draft(tab)
  build(tab, "e1=")
  press_replace(tab)
  expect verdict(tab) == "This fire won't light. It has no ember." and not is_asking(tab)
  split(tab)
  for is_by_key in [false, true] {
    press_replace(tab)
    if is_by_key { press_keys(tab, "x z escape") } else { tab.click("Cancel") }
    expect not is_asking(tab) and tab.is_visible("Your draft") and shows(tab, built(second_supper))
  }

  tab.click("Back to play")
  expect showing(tab) == "Your fire Supper, 1 of 2" and listed(tab) == [untouched, no_stars]
}

test "the old version's link brings it back at the end of the list, with no score or pokes" {
  set_time_limit(300s)
  tab = open_supper()
  tab.click("Copy link")
  link = "/#" + (tab.copied()?.cut('#').1 else "")
  split(tab)
  replace_as(tab, "Late supper")
  tab.click("Replace")
  expect showing(tab) == "Your fire Late supper, 0 of 3"
  tab.visit(link)
  wait(100ms)
  expect showing(tab) == "Your fire Supper, 0 of 2"
  expect listed(tab) == ["Late supper, 0 of 3 stars", "Supper, 0 of 3 stars", no_stars]
}

test "another tab shows a new name, and keeps its heap when the fire is replaced" {
  set_time_limit(300s)
  one = open_supper()
  two = open_phone()
  heap = two.name_of(css("canvas"))
  copy_to_draft(one)
  replace_as(one, "Tea")
  expect showing(two) == "Your fire Tea, 1 of 2" and two.count(css("[role=alert]")) == 0
  split(one)
  press_replace(one)
  one.click("Replace")
  expect showing(two) == "Your fire Tea, 1 of 2" and two.name_of(css("canvas")) == heap
  expect two.is_visible("This fire is no longer among yours, so nothing is saved for it.")
  play(two, "b3> e3>")
  expect not two.stored_keys(:local).any(key => key.ends_with(code_of(built(supper))))
  expect two.stored(:local, "scores") == `{"best":{}}`
  two.click("Build a fire")
  expect two.count(css("button.replace")) == 0
}

test "if storage is full, neither a new version nor a new name changes anything" {
  set_time_limit(300s)
  tab = open_supper()
  tab.set_storage_full(true)
  is_new_version = each(true, false)
  if is_new_version { split(tab) } else { copy_to_draft(tab) }
  replace_as(tab, "Tea")
  if is_new_version { tab.click("Replace") }
  expect verdict(tab)
    == "Nothing was replaced. It couldn't be saved, since storage is full or turned off."
  tab.click("Back to play")
  for _ in 0..2 {
    expect showing(tab) == "Your fire Supper, 1 of 2" and listed(tab) == [untouched, no_stars]
    tab.reload()
  }
}

test "only your own fire can be replaced, and that by the keys alone or by touch" {
  set_time_limit(300s)
  tab = open_supper()
  choose_fire(tab, 6)
  tab.click("Build a fire")
  expect tab.count(css("button.replace")) == 0
  pick_mine(tab, 1)
  split(tab)
  expect not tab.overflows_horizontally(css("html"))
  if each(true, false) {
    for target in ["Replace “Supper”", "Replace"] {
      for _ in 0..20 {
        if not tab.is_focused(target) { tab.press("tab") }
      }

      tab.press("enter")
      wait(100ms)
    }
  } else {
    tab.tap("Replace “Supper”")
    wait(100ms)
    tab.tap("Replace")
  }

  expect showing(tab) == "Your fire Supper, 0 of 3"
  press_keys(tab, "h left")
  expect showing(tab) == "Your fire Supper, 1 of 3"
}
