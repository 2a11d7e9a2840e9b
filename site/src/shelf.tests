import test_tabs { BrowserTab, css }
import ./player { choose_fire, open_camp, play, score }

with test_tabs

fn showing(tab: BrowserTab) -> Text { "{tab.texts(css(".heading h2"))[0]}, {score(tab)}" }

test "a half-played fire is still there after a reload" {
  tab = open_camp()
  choose_fire(tab, 18)
  play(tab, "g1< b1< d3<")
  before = tab.name_of(css("canvas"))
  tab.reload()
  expect showing(tab) == "First Light, 3 of 6" and tab.name_of(css("canvas")) == before
}

test "on one fire, the last change is kept, and no tab's heap is changed by another" {
  set_time_limit(120s)
  one = open_camp()
  choose_fire(one, 6)
  play(one, "c1>")
  two = open_camp()
  play(two, "b3>")
  choose_fire(one, 6)
  expect score(one) == "1 of 3"

  // Leaving a fire isn't a change to it.
  choose_fire(one, 5)
  choose_fire(one, 6)
  expect score(one) == "2 of 3"
  one.press("r")
  expect score(two) == "2 of 3"
  two.press("z")
  one.press("r")
  one.reload()
  expect showing(one) == "The Big Kettle, 1 of 3"
}

test "whatever is saved for one fire, it alone starts afresh" {
  set_time_limit(120s)
  tab = open_camp()
  play(tab, "c3<")
  for (last, pokes) in [
    ("Ashes to Ashes", "b2< soot"),
    ("Ashes to Ashes", "b2< a2<"),
    ("Ashes to Ashes", "b2>"),
    ("Ashes to Ashes", "b1< b2>"),
    ("soot", ""),
  ] {
    tab.store(:local, "last fire", last)
    tab.store(:local, "pokes/Ashes to Ashes", pokes)
    tab.reload()
    expect showing(tab) == "First Poke, 1 of 1"
    choose_fire(tab, 2)
    expect showing(tab) == "Ashes to Ashes, 0 of 1" and tab.stored(:local, "scores") is none
  }
}
