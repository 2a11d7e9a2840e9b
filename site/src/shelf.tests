import test_tabs { BrowserTab, css }
import ./player { choose_fire, open_camp, play, score, showing }

with test_tabs

// What the list of fires says of each one that's half played.
fn half_played(tab: BrowserTab) -> List<Text> {
  tab.click("Choose a fire")
  fires = tab.texts(css(".fires button:has(.pokes)"))
  tab.click("Close")
  fires
}

test "a half-played fire is still there after a reload" {
  tab = open_camp()
  choose_fire(tab, 18)
  play(tab, "g1< b1< d3<")
  before = tab.name_of(css("canvas"))
  tab.reload()
  expect showing(tab) == "Fire 18 of 18 First Light, 3 of 6"
    and tab.name_of(css("canvas")) == before
}

test "on one fire, the last change is kept, and no tab's heap is changed by another" {
  set_time_limit(120s)
  one = open_camp()
  choose_fire(one, 6)
  play(one, "c1>")
  two = open_camp()
  play(two, "b3>")
  choose_fire(one, 6)
  expect score(one) == "1 of 3" and half_played(one) == ["6. The Big Kettle 1 poke"]

  // Leaving a fire isn't a change to it.
  choose_fire(one, 5)
  choose_fire(one, 6)
  expect score(one) == "2 of 3"
  one.press("r")
  expect score(two) == "2 of 3"
  two.press("z")
  one.press("r")
  one.reload()
  expect showing(one) == "Fire 6 of 18 The Big Kettle, 1 of 3"
}

test "whatever is saved for one fire, it alone starts afresh" {
  set_time_limit(120s)
  tab = open_camp()
  play(tab, "c3<")
  for (last, pokes) in [
    ("Ashes to Ashes", "b2< soot"),
    ("Ashes to Ashes", "b2< a2<"),
    ("Ashes to Ashes", "b2>"),
    ("Ashes to Ashes", "b1< b2>"),
    ("soot", ""),
  ] {
    tab.store(:local, "last fire", last)
    tab.store(:local, "pokes/Ashes to Ashes", pokes)
    tab.reload()
    expect showing(tab) == "Fire 1 of 18 First Poke, 1 of 1"
    choose_fire(tab, 2)
    expect showing(tab) == "Fire 2 of 18 Ashes to Ashes, 0 of 1"
      and tab.stored(:local, "scores") is none
  }
}

test "each fire keeps its pokes, and is listed with them, until it's won" {
  set_time_limit(120s)
  tab = open_camp()
  choose_fire(tab, 18)
  play(tab, "g1< b1< d3<")
  choose_fire(tab, 6)
  play(tab, "c1>")
  tab.reload()
  expect showing(tab) == "Fire 6 of 18 The Big Kettle, 1 of 3"
  expect half_played(tab) == ["6. The Big Kettle 1 poke", "18. First Light 3 pokes"]
  choose_fire(tab, 18)
  tab.click("Undo")
  expect score(tab) == "2 of 6"
  play(tab, "d3< e4> a1> b1< c3<")
  expect score(tab) == "7 of 6" and half_played(tab) == ["6. The Big Kettle 1 poke"]
  tab.reload()
  expect showing(tab) == "Fire 1 of 18 First Poke, 0 of 1"
    and half_played(tab) == ["6. The Big Kettle 1 poke"]
  tab.click("Choose a fire")
  expect tab.name_of(css(".fires li:nth-child(18) .stars")) == "2 of 3 stars"
}

test "tabs on different fires keep each other's pokes, and bad pokes cost just their fire" {
  set_time_limit(120s)
  (one, two) = (open_camp(), open_camp())
  choose_fire(one, 6)
  play(one, "c1>")
  choose_fire(two, 18)
  play(two, "g1<")
  two.click("Choose a fire")
  play(one, "b3>")
  expect two.texts(css(".pokes")) == ["2 pokes", "1 poke"]
  three = open_camp()
  expect showing(three) == "Fire 6 of 18 The Big Kettle, 2 of 3"
  expect half_played(three) == ["6. The Big Kettle 2 pokes", "18. First Light 1 poke"]
  three.store(:local, "pokes/The Big Kettle", "a5>")
  for tab in [one, two, three] { tab.close() }
  four = open_camp()
  expect showing(four) == "Fire 1 of 18 First Poke, 0 of 1"
    and half_played(four) == ["18. First Light 1 poke"]
}

test "pokes that can't be saved are reported, and last until there's a later change" {
  set_time_limit(120s)
  warning = "Some pokes couldn't be saved on this device, so a reload will lose them."
  tab = open_camp()
  choose_fire(tab, 6)
  tab.set_storage_full(true)
  play(tab, "c1> b3>")
  choose_fire(tab, 1)
  expect tab.is_visible(warning) and half_played(tab) == ["6. The Big Kettle 2 pokes"]
  tab.set_storage_full(false)
  (from_other_tab, left) = each<(Bool, Text?)>((false, "c1>"), (true, none))
  if from_other_tab { tab.store(:local, "pokes/The Big Kettle", "c1<") }
  choose_fire(tab, 6)
  tab.click("Undo")
  expect not tab.is_visible(warning) and tab.stored(:local, "pokes/The Big Kettle") == left
}
