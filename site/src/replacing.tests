// Replacing one of your fires with the draft.
import test_tabs { BrowserTab, css, wait }
import ./design { built, second_supper, supper }
import ./lighting { lit }
import ./plan { code_of }
import ./player {
  build, build_and_light, choose_fire, copied_link, copy_to_draft, give, light_as, listed, message,
  no_stars, open_phone, open_supper, paste_address, pick_mine, play, press_keys, press_replace,
  reload, showing, shows, tab_to, verdict,
}
import ./saved_fire { SavedFire }

with test_tabs

const untouched = "Supper 1 poke, 3 of 3 stars"
const losing = "c2< e1> b3< e3< b1>"

// Supper is the only fire. It's been won with three stars, started over and poked once.
fn open_played_supper() -> BrowserTab {
  tab = open_supper()
  play(tab, "b3> e3>")
  tab.press("r")
  play(tab, "c2<")
  tab
}

fn split(tab: BrowserTab) {
  copy_to_draft(tab)
  build(tab, "e3x e3-f3 g3-h3")
}

fn replace_as(tab: BrowserTab, name: Str) {
  tab.type("Name", name)
  press_replace(tab)
}

fn is_asking(tab: BrowserTab) -> Bool { tab.count(css("dialog.confirm")) > 0 }

// The page says why nothing was replaced, and nothing else.
fn says_gone(tab: BrowserTab) -> Bool {
  verdict(tab) == "Nothing was replaced. That fire is no longer among yours."
    and not is_asking(tab)
    and not tab.has_text(css("body"), "before you could answer")
}

// All that shows, and all that's stored apart from the draft and the fire's own entry.
fn everything(tab: BrowserTab) -> List<Text> {
  keys = tab.stored_keys(:local).filter(key => not key.starts_with("draft"))
  saved = keys.sorted().map(key => {
    if key.starts_with("fire/") { key } else { "{key}: {tab.stored(:local, key) else ""}" }
  })

  saved + [tab.screen(), tab.name_of(css("canvas")), "Undo: {tab.is_enabled("Undo")}"]
}

test "a new version takes the old one's place and name, with no score, and leaves the next alone" {
  set_time_limit(300s)
  tab = open_played_supper()
  copy_to_draft(tab)
  tab.type("Left foot", "c")
  light_as(tab, "Lunch")
  play(tab, "e3>")
  pick_mine(tab, 1)
  split(tab)
  replace_as(tab, " \u{3000}")
  expect is_asking(tab) and tab.is_visible("Replace “Supper”?") and verdict(tab) == ""
  tab.click("Replace")
  expect showing(tab) == "Your fire Supper, 0 of 3"
  both: List<Text> = ["Supper, 0 of 3 stars", "Lunch, 3 of 3 stars", no_stars]
  expect listed(tab) == both
  tab.click("Build a fire")
  expect shows(tab, built(second_supper)) and tab.value("Name") == " \u{3000}"
  expect tab.is_enabled("Undo")
  reload(tab)
  expect listed(tab) == both
  pick_mine(tab, 1)
  play(tab, "c2< b3> e3>")
  expect listed(tab) == ["Supper, 3 of 3 stars", "Lunch, 3 of 3 stars", no_stars]
}

test "a renaming asks nothing, keeps the score and pokes, and goes into the link" {
  set_time_limit(300s)
  tab = open_played_supper()
  copy_to_draft(tab)
  replace_as(tab, " Tea ")
  for _ in 0..2 {
    expect not is_asking(tab) and showing(tab) == "Your fire Tea, 1 of 2"
    expect listed(tab) == ["Tea 1 poke, 3 of 3 stars", no_stars]
    tab.click("Copy link")
    friend = open_phone(address: copied_link(tab), browser: "friend")
    expect showing(friend) == "Your fire Tea, 0 of 2"
    friend.close()
    tab.reload()
  }
}

test "a lost or won fire comes back from a renaming with its pokes, until it's picked or reloaded" {
  set_time_limit(300s)
  tab = open_supper()
  play(tab, losing)
  wait(2s)
  copy_to_draft(tab)
  replace_as(tab, "Tea")
  expect not is_asking(tab) and showing(tab) == "Your fire Tea, 5 of 2"
  expect message(tab).starts_with("No tea from this one")
  tab.click("Undo")
  expect showing(tab) == "Your fire Tea, 4 of 2" and tab.count(css(".lost")) == 0
  tab.click("Start over")
  play(tab, "b3> e3>")
  wait(2s)
  copy_to_draft(tab)
  replace_as(tab, "Cocoa")
  expect showing(tab) == "Your fire Cocoa, 2 of 2"
  expect tab.name_of(css(".message .stars")) == "3 of 3 stars"
  if each(true, false) { reload(tab) }
  expect listed(tab) == ["Cocoa, 3 of 3 stars", no_stars]
  pick_mine(tab, 1)
  expect showing(tab) == "Your fire Cocoa, 0 of 2"
}

test "a renaming changes nothing that shows or is stored but the name, however the fire was left" {
  set_time_limit(300s)
  (route, keys) = each(
    ("", ""),
    ("c2<", "down h"),
    ("b3> e3>", ""),
    ("b3> e3>", "r"),
    (losing, ""),
    (losing, "z"),
  )
  tab = open_supper()
  play(tab, route)
  press_keys(tab, keys)
  wait(2s)

  // Another tab has played since.
  tab.store(:local, "last fire", "The Big Kettle")
  before = everything(tab)
  copy_to_draft(tab)
  replace_as(tab, "Cocoa")
  expect everything(tab) == before.map(text => text.replace("Supper", "Cocoa"))
}

test "a draft that's refused or declined leaves the fire and the draft as they were" {
  set_time_limit(300s)
  tab = open_played_supper()
  copy_to_draft(tab)
  build(tab, "e1=")
  press_replace(tab)
  expect verdict(tab) == "This fire won't light. It has no ember." and not is_asking(tab)
  split(tab)
  for is_by_key in [false, true] {
    press_replace(tab)
    if is_by_key { press_keys(tab, "x z escape") } else { tab.click("Cancel") }
    expect not is_asking(tab) and tab.is_visible("Your draft") and shows(tab, built(second_supper))
  }

  tab.click("Back to play")
  expect showing(tab) == "Your fire Supper, 1 of 2" and listed(tab) == [untouched, no_stars]
}

test "the old version's link brings it back at the end of the list, with no score or pokes" {
  set_time_limit(300s)
  tab = open_played_supper()
  tab.click("Copy link")
  link = copied_link(tab)
  split(tab)
  replace_as(tab, "Late supper")
  tab.click("Replace")
  expect showing(tab) == "Your fire Late supper, 0 of 3"
  paste_address(tab, link)
  wait(100ms)
  expect showing(tab) == "Your fire Supper, 0 of 2"
  expect listed(tab) == ["Late supper, 0 of 3 stars", "Supper, 0 of 3 stars", no_stars]
}

test "another tab shows a new name, and keeps its heap when the fire is replaced" {
  set_time_limit(300s)
  one = open_played_supper()
  two = open_phone()
  heap = two.name_of(css("canvas"))
  copy_to_draft(one)
  replace_as(one, "Tea")
  expect showing(two) == "Your fire Tea, 1 of 2" and two.count(css("[role=alert]")) == 0
  split(one)
  press_replace(one)
  one.click("Replace")
  expect showing(two) == "Your fire Tea, 1 of 2" and two.name_of(css("canvas")) == heap
  expect two.is_visible("This fire is no longer among yours, so nothing is saved for it.")
  play(two, "b3> e3>")
  expect not two.stored_keys(:local).any(key => key.ends_with(code_of(built(supper))))
  expect two.stored(:local, "scores") == `{"best":{}}`
  two.click("Build a fire")
  expect two.count(css("button.replace")) == 0
}

test "if storage is full, neither a new version nor a new name changes anything" {
  set_time_limit(300s)
  tab = open_played_supper()
  tab.set_storage_full(true)
  is_new_version = each(true, false)
  if is_new_version { split(tab) } else { copy_to_draft(tab) }
  replace_as(tab, "Tea")
  if is_new_version { tab.click("Replace") }
  expect verdict(tab)
    == "Nothing was replaced. It couldn't be saved, since storage is full or turned off."
  tab.click("Back to play")
  for _ in 0..2 {
    expect showing(tab) == "Your fire Supper, 1 of 2" and listed(tab) == [untouched, no_stars]
    tab.reload()
  }
}

test "only your own fire can be replaced, and that by the keys alone or by touch" {
  set_time_limit(300s)
  tab = open_played_supper()
  choose_fire(tab, 6)
  tab.click("Build a fire")
  expect tab.count(css("button.replace")) == 0
  pick_mine(tab, 1)
  split(tab)
  expect not tab.overflows_horizontally(css("html"))
  if each(true, false) {
    for target in ["Replace “Supper”", "Replace"] {
      tab_to(tab, target)
      tab.press("enter")
      wait(100ms)
    }
  } else {
    tab.tap("Replace “Supper”")
    wait(100ms)
    tab.tap("Replace")
  }

  expect showing(tab) == "Your fire Supper, 0 of 3"
  press_keys(tab, "h left")
  expect showing(tab) == "Your fire Supper, 1 of 3"
}

test "a draft that's the same as another of your fires replaces nothing, and costs that nothing" {
  set_time_limit(300s)
  tab = open_played_supper()
  twin = lit("Tea", built(second_supper))
  split(tab)
  comes_late = each(false, true)
  if comes_late { press_replace(tab) }
  tab.store(:local, "pokes/{twin.id()}", "c2<")
  give(tab, 2, twin)
  if comes_late { tab.click("Replace") } else { press_replace(tab) }
  expect verdict(tab) == "Nothing was replaced. You already have this fire, as “Tea”."
  expect not is_asking(tab) and listed(tab) == [untouched, "Tea 1 poke, 0 of 3 stars", no_stars]
  tab.type("Name", "x")
  expect verdict(tab) == ""
}

test "a verdict doesn't outlast leaving the draft, and a twin that can't replace can be lit" {
  set_time_limit(120s)
  tab = open_phone()
  give(tab, 1, lit("Tea", built(second_supper)))
  give(tab, 2, lit("Supper", built(supper)))
  pick_mine(tab, 2)
  split(tab)
  twin = "Nothing was replaced. You already have this fire, as “Tea”."
  press_replace(tab)
  expect verdict(tab) == twin
  tab.click("Back to play")
  tab.click("Build a fire")
  expect verdict(tab) == ""
  press_replace(tab)
  expect verdict(tab) == twin
  tab.click("Light it")
  wait(400ms)
  expect showing(tab) == "Your fire Tea, 0 of 3"
  expect listed(tab) == ["Tea, 0 of 3 stars", "Supper, 0 of 3 stars", no_stars]
}

test "of two tabs that replace a fire at once, the second is told that it has gone" {
  set_time_limit(300s)
  tabs = [open_played_supper(), open_phone()]
  split(tabs[0])
  tabs[1].click("Build a fire")
  for tab in tabs { press_replace(tab) }
  tabs[0].click("Replace")
  expect says_gone(tabs[1])
  for tab in tabs { expect listed(tab) == ["Supper, 0 of 3 stars", no_stars] }
}

test "however Replace was pressed, and whenever its fire goes, the page says so and keeps the draft" {
  set_time_limit(300s)
  tab = open_phone()
  fire = lit("Supper", built(supper))
  for way in 0..4 {
    for is_during_question in [false, true] {
      give(tab, 1, fire)
      pick_mine(tab, 1)
      if way == 0 { split(tab) } else { tab.click("Build a fire") }
      match way {
        0 => tab.click("Replace “Supper”")
        1 => tab.tap("Replace “Supper”")
        2 => tab.press_in("Replace “Supper”", "enter")
        else => tab.fire_event("Replace “Supper”", "click")
      }

      if is_during_question { wait(100ms) }
      expect is_asking(tab) == is_during_question
      tab.store(:local, "fire/{fire.id()}", none)
      wait(100ms)
      expect says_gone(tab) and shows(tab, built(second_supper)) and listed(tab) == [no_stars]
    }
  }
}

test "a yes goes by what's stored by then, even if this tab hasn't heard of it" {
  set_time_limit(300s)
  tab = open_played_supper()
  split(tab)
  press_replace(tab)
  tea = SavedFire { number: 1, fire: lit("Tea", built(supper)) }
  is_deleted = each(false, true)
  text = if is_deleted { none } else { some(tea.text()) }
  tab.store(:local, "fire/{tea.fire.id()}", text, is_heard: false)
  tab.click("Replace")
  expect says_gone(tab) == is_deleted
  expect listed(tab) == if is_deleted { [no_stars] } else { ["Tea, 0 of 3 stars", no_stars] }
}

test "whatever ends the wait or takes the question away leaves the fire as it was" {
  set_time_limit(300s)
  tab = open_played_supper()
  split(tab)
  for way in 0..7 {
    tab.click("Build a fire")
    tab.click("Replace “Supper”")
    expect verdict(tab) == "Working out par…"
    if way >= 3 {
      wait(100ms)
      expect is_asking(tab)
    }

    match way {
      0 => tab.type("Name", "x")
      1 => tab.click("Back to play")
      2 => pick_mine(tab, 1)
      3 => tab.store(:local, "draft name", `"y"`)
      4 => tab.store(:local, "draft", "\"{code_of(built("{supper} e1+"))}\"")
      5 => paste_address(tab, "/#soot")
      else => reload(tab)
    }

    wait(200ms)
    expect not is_asking(tab) and verdict(tab) == ""
    expect tab.stored_keys(:local).count(key => key.starts_with("fire/")) == 1
  }

  expect showing(tab) == "Your fire Supper, 1 of 2" and listed(tab) == [untouched, no_stars]
}

test "of Light it and Replace, the later press is the one that counts, and Enter lights" {
  set_time_limit(300s)
  tab = open_played_supper()
  split(tab)
  tab.click("Light it")
  press_replace(tab)
  tab.click("Cancel")
  expect listed(tab) == [untouched, no_stars]
  tab.click("Replace “Supper”")
  tab.press_in("Name", "enter")
  wait(100ms)
  expect not is_asking(tab) and listed(tab) == [untouched, "My fire, 0 of 3 stars", no_stars]
}

test "a fire that's deleted from the list during the wait doesn't come back" {
  set_time_limit(300s)
  tab = open_played_supper()
  split(tab)
  tab.click("Replace “Supper”")
  tab.click("Choose a fire")
  tab.click("Delete Supper")
  wait(100ms)
  tab.click("Delete")
  tab.click("Close")
  expect says_gone(tab) and listed(tab) == [no_stars]
}

test "a new version starts with none of what a damaged copy of it left" {
  set_time_limit(300s)
  tab = open_played_supper()
  code = code_of(built(second_supper))
  for (key, text) in [
    ("fire/{code}", "soot"),
    ("pokes/{code}", "c2<"),
    ("scores", `{"best":{"First Poke":1,"` + code + `":3}}`),
  ] {
    tab.store(:local, key, text)
  }

  split(tab)
  press_replace(tab)
  tab.click("Replace")
  expect listed(tab) == ["Supper, 0 of 3 stars", "You have 3 of 54 stars"]
}

test "a fire that was never stored is replaced once there's room" {
  set_time_limit(300s)
  tab = open_phone()
  tab.set_storage_full(true)
  build_and_light(tab, "Supper", supper)
  play(tab, "c2<")
  tab.set_storage_full(false)
  is_new_version = each(true, false)
  if is_new_version { split(tab) } else { copy_to_draft(tab) }
  replace_as(tab, "Tea")
  if is_new_version { tab.click("Replace") }
  tile = if is_new_version { "Tea" } else { "Tea 1 poke" }
  expect listed(tab) == ["{tile}, 0 of 3 stars", no_stars]
  tab.reload()
  expect listed(tab) == ["Tea, 0 of 3 stars", no_stars]
}

test "a fire that shares its number with the next keeps its place in the list" {
  set_time_limit(300s)
  tab = open_phone()
  give(tab, 1, lit("Supper", built(supper)))
  give(tab, 1, lit("Tea", built(second_supper)))
  both: List<Text> = ["Tea, 0 of 3 stars", "Supper, 0 of 3 stars", no_stars]
  expect listed(tab) == both
  pick_mine(tab, 1)
  copy_to_draft(tab)
  build(tab, "e1+")
  press_replace(tab)
  tab.click("Replace")
  expect listed(tab) == both
}
