import test_tabs { css, wait }
import ./design { built, second_supper, supper }
import ./lighting { lit, unwinnable }
import ./name { accented, family }
import ./player {
  alerts, build_and_light, choose_fire, copied_link, copy_to_draft, delete_mine, give, link_to,
  listed, no_stars, open_phone, open_supper, paste_address, play, press_replace, showing, shows,
}

with test_tabs

test "a link opens just the fire that was shared, adds it once, and acts once" {
  set_time_limit(300s)
  name = "<b>Tea</b> & 100% #1 🔥"
  sender = open_phone()
  build_and_light(sender, name, second_supper)
  play(sender, "c2<")
  sender.click("Copy link")
  expect sender.is_visible("The link is copied.")
  address = sender.copied() else panic("nothing was copied")
  expect address.starts_with("http") and address.ends_with(link_to(name, second_supper))
  link = copied_link(sender)
  sender.close()

  first = open_phone(address: link, browser: "friend")
  expect showing(first) == "Your fire {name}, 0 of 3" and shows(first, built(second_supper))
  play(first, "b3>")
  first.close()
  tab = open_phone(address: link, browser: "friend")
  expect showing(tab) == "Your fire {name}, 1 of 3" and tab.address() == "/"
  expect listed(tab) == ["{name} 1 poke, 0 of 3 stars", no_stars]
  choose_fire(tab, 6)
  play(tab, "c1>")
  tab.reload()
  expect showing(tab) == "Fire 6 of 18 The Big Kettle, 1 of 3"
  for over in ["Build a fire", "How to play"] {
    choose_fire(tab, 6)
    tab.click(over)
    paste_address(tab, link)
    wait(100ms)
    expect showing(tab) == "Your fire {name}, 1 of 3" and tab.count(css("dialog")) == 0
  }
}

test "a bad link says why, adds nothing, and leaves you where an ordinary visit would" {
  set_time_limit(120s)
  whole = link_to("Tea", second_supper)
  before = open_phone()
  choose_fire(before, 6)
  play(before, "c1>")
  before.close()
  for (link, why) in [
    (Text(whole[..whole.size - 1]), "This link can't be read. It may have been cut short."),
    (Text("/#%ff%"), "This link can't be read. It may have been cut short."),
    (
      link_to("Tea", unwinnable),
      "The fire in this link won't light. It can't be won by any run of pokes.",
    ),
  ] {
    tab = open_phone(address: link)
    expect alerts(tab) == [why] and showing(tab) == "Fire 6 of 18 The Big Kettle, 1 of 3"
    expect listed(tab) == [no_stars]
    play(tab, "b3>")
    expect alerts(tab).is_empty()
    tab.press("z")
    tab.reload()
    expect alerts(tab).is_empty()
    tab.close()
  }
}

test "a link to a fire that you have opens it with its old name, and a win offers its link" {
  set_time_limit(120s)
  tab = open_phone()
  expect not tab.is_visible("Copy link")
  give(tab, 1, lit("Supper", built(supper)))
  paste_address(tab, link_to("Lunch", supper))
  wait(100ms)
  play(tab, "b3> e3>")
  wait(2s)
  expect tab.is_focused("Copy link") and not tab.is_visible("Next fire")
  tab.press("enter")
  expect tab.copied() is some(address) and address.ends_with(link_to("Supper", supper))
}

test "picking a fire or building one ends the wait for a link" {
  set_time_limit(120s)
  tab = open_phone()
  paste_address(tab, link_to("Supper", supper))
  expect alerts(tab) == ["Working out par for the fire in this link…"]
  if each(false, true) { tab.click("Build a fire") } else { choose_fire(tab, 2) }
  wait(1s)
  expect listed(tab) == [no_stars]
}

test "going on to the next fire ends the wait for a link" {
  set_time_limit(120s)
  tab = open_phone()
  play(tab, "g3<")
  wait(2s)
  paste_address(tab, link_to("Supper", supper))
  expect alerts(tab) == ["Working out par for the fire in this link…"]
  tab.click("Next fire")
  wait(1s)
  expect showing(tab) == "Fire 2 of 18 Ashes to Ashes, 0 of 1"
  expect listed(tab) == ["You have 3 of 54 stars"]
}

test "deleting the fire in play doesn't end the wait for a link" {
  set_time_limit(120s)
  tab = open_supper()
  paste_address(tab, link_to("Tea", second_supper))
  delete_mine(tab, "Supper")
  expect alerts(tab) == ["Working out par for the fire in this link…"]
  wait(1s)
  expect showing(tab) == "Your fire Tea, 0 of 3"
}

test "a link brings back a fire that another tab deleted with no pokes, and after that keeps them" {
  set_time_limit(120s)
  tab = open_supper()
  play(tab, "c2<")
  delete_mine(open_phone(), "Supper")
  expect showing(tab) == "Your fire Supper, 1 of 2"
  expect alerts(tab) == ["This fire is no longer among yours, so nothing is saved for it."]
  paste_address(tab, link_to("Supper", supper))
  wait(400ms)
  expect showing(tab) == "Your fire Supper, 0 of 2" and tab.is_disabled("Undo")
  expect alerts(tab).is_empty()
  play(tab, "c2<")
  paste_address(tab, link_to("Supper", supper))
  wait(400ms)
  expect showing(tab) == "Your fire Supper, 1 of 2" and alerts(tab).is_empty()
}

test "the word that a link is copied outlasts a poke, but not a renaming" {
  set_time_limit(120s)
  tab = open_supper()
  tab.click("Copy link")
  play(tab, "c2<")
  expect tab.is_visible("The link is copied.")
  copy_to_draft(tab)
  tab.type("Name", "Tea")
  press_replace(tab)
  expect showing(tab) == "Your fire Tea, 1 of 2" and not tab.is_visible("The link is copied.")
}

test "the longest name fits a phone, in the panel, the list, the question and the draft" {
  set_time_limit(120s)
  name = "W".repeat(30)
  tab = open_phone(address: link_to(name, supper))
  expect tab.is_visible(name) and not tab.overflows_horizontally(css("html"))
  tab.click("Build a fire")
  expect tab.is_visible("Replace “{name}”") and not tab.overflows_horizontally(css("html"))
  tab.click("Choose a fire")
  tab.click("Delete {name}")
  expect tab.count(css("dialog")) == 2 and not tab.overflows_horizontally(css("dialog"))
}

test "a link is refused if its name has over 500 code points, and opens if it has no more" {
  set_time_limit(120s)
  tab = open_phone(address: link_to(accented(501), supper))
  expect alerts(tab) == ["This link can't be read. It may have been cut short."]
  expect listed(tab) == [no_stars]
  name = each(accented(500), family.repeat(30))
  paste_address(tab, link_to(name, supper))
  wait(100ms)
  expect showing(tab) == "Your fire {name}, 0 of 2"
}
