import test_tabs { BrowserTab, css, wait }
import ./design { built, supper }
import ./night { night_fires }
import ./plan { code_of }
import ./player {
  choose_fire, drag, give_scores, listed, message, open_camp, open_phone, open_supper, pick_mine,
  play, reload, score, showing,
}

with test_tabs

// The stars that the list shows for each of these fires of the night.
fn stars_of(tab: BrowserTab, numbers: [Int]) -> List<Text> {
  tab.click("Choose a fire")
  stars = numbers.map(number => tab.name_of(css(".fires li:nth-child({number}) .stars")))
  tab.click("Close")
  stars
}

test "the whole night can be played at par" {
  set_time_limit(300s)
  tab = open_phone()
  for index, fire in night_fires {
    expect tab.texts(css(".heading h2")) == [fire.name]
    for poke in fire.route { drag(tab, poke) }
    wait(2s)
    expect tab.name_of(css(".message .stars")) == "3 of 3 stars"
    if index < 17 { tab.click("Next fire") }
  }

  expect message(tab).ends_with("Every fire has had its kettle, and you have 54 of 54 stars.")
  expect not tab.is_visible("Next fire")
}

test "a win is saved at once, and a worse one doesn't replace it" {
  set_time_limit(120s)
  tab = open_camp()
  play(tab, "g3<")
  tab.reload()
  expect tab.texts(css(".heading h2")) == ["Ashes to Ashes"]
  choose_fire(tab, 10)
  play(tab, "c3> a1> b1> c1>")
  choose_fire(tab, 3)
  play(tab, "b2> f1<")
  tab.click("Start over")
  play(tab, "f3< f1< e3>")
  wait(2s)
  expect message(tab) == "The kettle's on! You took 3 pokes. It can be done in 2."
  expect tab.name_of(css(".message .stars")) == "2 of 3 stars"
  tab.click("Choose a fire")
  expect tab.has_text(css("dialog"), "You have 9 of 54 stars.")
  expect tab.name_of(css(".fires li:nth-child(2) .stars")) == "0 of 3 stars"
  expect tab.name_of(css(".fires li:nth-child(3) .stars")) == "3 of 3 stars"
}

test "another fire starts afresh, even in the middle of a turn" {
  tab = open_camp()
  play(tab, "c3<")
  choose_fire(tab, 6)
  wait(1s)
  expect score(tab) == "0 of 3" and tab.is_disabled("Undo")
  expect tab.texts(css(".ledger li")) == ["13 wood", "1 ember", "0 ash"]
}

test "two tabs add to the same scores, and each stays on its own fire" {
  set_time_limit(120s)
  (one, two) = (open_camp(), open_camp())
  choose_fire(two, 2)
  play(one, "g3<")
  play(two, "b2>")
  expect one.texts(css(".heading h2")) == ["First Poke"]
  one.click("Choose a fire")
  expect one.has_text(css("dialog"), "You have 6 of 54 stars.")
}

test "scores that can't be read leave the game playable" {
  tab = open_camp()
  tab.store(:local, "scores", "soot")
  tab.reload()
  play(tab, "g3<")
  wait(2s)
  expect message(tab) == "The kettle's on! You took 1 poke, and it can't be done in fewer."
}

test "a bad score counts as none, hides no other, and gives way to the next win" {
  tab = open_camp()
  saved = `{"best":{"First Poke":1,"Ashes to Ashes":"soot","Carry the Flame":3,"First Light":0}}`
  tab.store(:local, "scores", saved)
  tab.reload()
  expect tab.is_visible("Fire 2 of 18")
  tab.click("Choose a fire")
  expect tab.has_text(css("dialog"), "You have 5 of 54 stars.")
  tab.click("Close")
  play(tab, "b2>")
  tab.reload()
  tab.click("Choose a fire")
  expect tab.has_text(css("dialog"), "You have 8 of 54 stars.")
}

test "after the last fire comes one whose saved score beats par" {
  set_time_limit(120s)
  tab = open_phone()
  give_scores(tab, [("First Poke", 1), ("Ashes to Ashes", 0), ("Carry the Flame", 2)])
  choose_fire(tab, 18)
  play(tab, "b1< g1< e4> a1> b1< d3<")
  wait(2s)
  tab.click("Next fire")
  expect showing(tab) == "Fire 2 of 18 Ashes to Ashes, 0 of 1"
  expect listed(tab) == ["You have 9 of 54 stars"]
}

test "scores that beat par, yours or the night's, earn nothing after a save, and give way to wins" {
  set_time_limit(120s)
  tab = open_supper()
  give_scores(tab, [(code_of(built(supper)), 1), ("Carry the Flame", 1)])
  choose_fire(tab, 1)
  play(tab, "g3<")
  reload(tab)
  expect stars_of(tab, [1, 3]) == ["3 of 3 stars", "0 of 3 stars"]
  expect listed(tab) == ["Supper, 0 of 3 stars", "You have 3 of 54 stars"]
  pick_mine(tab, 1)
  play(tab, "c2< b3> e3>")
  choose_fire(tab, 3)
  play(tab, "f3< f1< e3>")
  reload(tab)
  expect stars_of(tab, [1, 3]) == ["3 of 3 stars", "2 of 3 stars"]
  expect listed(tab) == ["Supper, 2 of 3 stars", "You have 5 of 54 stars"]
}

test "whatever is saved as one fire's score, it earns what it should, and the rest keep theirs" {
  set_time_limit(120s)

  // Stet's JSON lets a number that's too large for JavaScript be in quotes.
  good = [("2", 3), ("4", 2), ("5", 1), ("3.0", 2), ("1e3", 1), (`"9007199254740993"`, 1)]
  too_low = ["1", "0", "-4"]
  not_whole = ["2.5", "1e-999", `"2"`, "null", "true", "[2]", `"\ud800"`]
  nested = [`{"First Poke":9}`, `"First Light"`, `0,"Carry the Flame":0`]
  not_json = ["soot", "NaN", "", `"soot`, "[", "}", "2 2", `{"First Poke":9`]
  bad = too_low[..] + not_whole + nested + not_json
  tab = open_camp()
  tab.click("Choose a fire")
  for (value, stars) in good[..] + bad.map(text => (text, 0)) {
    tab.store(:local, "scores", none)
    saved = `{"best":{"First Poke":1,"Carry the Flame":` + value + `,"First Light":7}}`
    tab.store(:local, "scores", saved)
    expect [1, 3, 18].map(number => tab.name_of(css(".fires li:nth-child({number}) .stars")))
      == [3, stars, 2].map(count => "{count} of 3 stars")
  }
}

test "going back to the fire that's half played keeps its pokes" {
  tab = open_camp()
  play(tab, "c3<")
  choose_fire(tab, 1)
  expect score(tab) == "1 of 1"
}

test "a look round every tool keeps a fire that's in play, and only relights one that's over" {
  (route, expected) = each(("b1<", "1 of 1"), ("b2>", "0 of 1"), ("b1< b2>", "0 of 1"))
  tab = open_camp()
  choose_fire(tab, 2)
  play(tab, route)
  before = tab.name_of(css("canvas"))
  for tool in 1..=tab.count(css(".camp > header button")) {
    tab.click(css(".camp > header button:nth-of-type({tool})"))
    tab.press("escape")
    expect tab.name_of(css("canvas")) == before
  }

  choose_fire(tab, 2)
  expect score(tab) == expected
}

test "a win that couldn't be saved is reported, and is saved with the next" {
  tab = open_camp()
  tab.set_storage_full(true)
  play(tab, "g3<")
  expect tab.is_visible("Your changes couldn't be saved on this device.")
  tab.set_storage_full(false)
  choose_fire(tab, 2)
  play(tab, "b2>")
  expect tab.stored(:local, "scores") == `{"best":{"First Poke":1,"Ashes to Ashes":1}}`
}
