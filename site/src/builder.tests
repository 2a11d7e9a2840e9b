import random
import test_tabs { BrowserTab, css, wait }
import ./design { Design, built, supper }
import ./name { accented, family }
import ./night { night_fires }
import ./player {
  build, choose_fire, mark_at, open_camp, open_phone, pixel_of, play, point, press_keys, reload,
  score, shows,
}
import ./wording { describe_scene }

with test_tabs

fn status(tab: BrowserTab) -> Text { tab.texts(css(".builder .advice")).join("") }

// Spaces at either end aren't among the 30, since a name is trimmed.
fn is_within_limits(characters: [Text]) -> Bool {
  first = characters.find_where(it => it != " ") else 0
  last = characters.find_last_where(it => it != " ") else 0
  last - first < 30 and characters.sum(it => it.char_count()) <= 500
}

test "logs are laid, refused and removed, Undo puts them back, and a reload keeps them" {
  set_time_limit(120s)
  tab = open_phone()
  tab.click("Build a fire")
  expect tab.name_of(css("canvas")).trim() == "The kettle's feet are over columns 4 and 6."
  expect tab.is_disabled("Undo") and not tab.overflows_horizontally(css("html"))
  build(tab, "{supper} a2-c2")
  expect status(tab) == "A log can't go there, since c2 is taken." and shows(tab, built(supper))
  build(tab, "a1x")
  expect status(tab) == "There's no log at a1."
  build(tab, "f1x")
  expect shows(tab, built("c1-g1 b2-c2 e2-h2"))
  tab.click("Undo")
  tab.type("Name", " Supper ")
  reload(tab)
  tab.click("Build a fire")
  expect shows(tab, built(supper)) and tab.value("Name") == " Supper "
}

test "the canvas shows a log drop, and an ember that burns nothing" {
  set_time_limit(120s)
  tab = open_camp()
  tab.click("Build a fire")
  build(tab, "a5-c5")
  wait(200ms)
  expect mark_at(tab, 1, 0) == "."
  build(tab, "g1-i1 a5-c5 h1*")
  wait(2s)
  expect [0, 1, 2, 3].map(row => mark_at(tab, 1, row)).join("") == "==.."
  expect mark_at(tab, 7, 0) == "*" and shows(tab, built("a1-c1 g1-i1 a2-c2 h1*"))
}

test "Undo takes back each kind of change, one at a time, and the fire in play is left alone" {
  set_time_limit(120s)
  tab = open_phone()
  choose_fire(tab, 6)
  play(tab, "c1>")
  tab.click("Build a fire")
  var earlier = List<Text>()
  for change in 0..7 {
    earlier.push(tab.name_of(css("canvas")))
    match change {
      0 => build(tab, "a1-b1 a1=")
      1 => build(tab, "b1+ b1+")
      2 => tab.type("Left foot", "g")
      3 => tab.type("Right foot", "c")
      4 => tab.click("Copy “The Big Kettle” to the draft")
      5 => build(tab, "d1=")
      else => tab.click("Clear the hearth")
    }

    if change == 4 {
      expect tab.name_of(css("canvas"))
        == describe_scene(night_fires[5].start, night_fires[5].kettle)
    }

    expect tab.name_of(css("canvas")) != earlier[change]
  }

  expect (tab.value("Left foot"), tab.value("Right foot")) == ("3", "6")
  tab.click("Back to play")
  expect score(tab) == "1 of 3"
  tab.click("Build a fire")
  while earlier.pop() is some(before) {
    tab.click("Undo")
    expect tab.name_of(css("canvas")) == before
  }

  expect tab.is_disabled("Undo")
}

test "naming the draft isn't a step, so Undo leaves the name" {
  set_time_limit(120s)
  tab = open_phone()
  tab.click("Build a fire")
  tab.click("Copy “First Poke” to the draft")
  tab.type("Name", "Tea")
  tab.click("Undo")
  expect shows(tab, Design.empty()) and tab.value("Name") == "Tea" and tab.is_disabled("Undo")
}

test "a notice and a log that's been begun outlast a new name, but not a change or leaving" {
  set_time_limit(120s)
  tab = open_phone()
  tab.click("Build a fire")
  build(tab, "c1")
  press_keys(tab, "left x l")
  tab.store(:local, "draft name", `"Tea"`)
  expect status(tab) == "There's no log at b1."
  expect tab.texts(css(".chosen")) == ["b1: empty. A log has been begun."]
  match each(0..3) {
    0 => tab.press("z")
    1 => tab.store(:local, "draft", none)
    else => for target in ["Back to play", "Build a fire"] { tab.click(target) }
  }

  expect status(tab).starts_with("Drag along a row") and tab.texts(css(".chosen")) == ["b1: empty."]
}

test "a drag lays one row, either way and up to the edge, and one from outside lays nothing" {
  set_time_limit(120s)
  tab = open_phone()
  tab.click("Build a fire")
  for (from, to) in [((2, 0), (-1, 3)), ((5, 6), (6, 0))] {
    point(tab, from.0, from.1)
    tab.pointer_down()
    point(tab, to.0, to.1)
    tab.pointer_up()
  }

  expect shows(tab, built("a1-c1"))
}

test "the name's field takes no more than 30 characters" {
  set_time_limit(120s)
  tab = open_phone()
  tab.click("Build a fire")
  tab.paste("Name", "🔥".repeat(30))
  tab.press("x")
  expect tab.value("Name") == "🔥".repeat(30)
}

test "typing or pasting into a full name is cut short, and what was there stays" {
  set_time_limit(120s)
  full = "abcdefghijklmnopqrstuvwxyz1234"
  tab = open_phone()
  tab.click("Build a fire")
  tab.type("Name", full)
  press_keys(tab, "home X Y")
  expect tab.value("Name") == full
  press_keys(tab, "shift+right shift+right shift+right")
  tab.paste("Name", "VWXYZ")
  expect tab.value("Name") == "VWXdefghijklmnopqrstuvwxyz1234"
}

test "a character that comes a code point at a time is taken whole as the 30th, and not as the 31st" {
  set_time_limit(120s)
  tab = open_phone()
  tab.click("Build a fire")
  for character in [accented(2), "कि", "👍🏽", "🇳🇴", family] {
    tab.type("Name", "x".repeat(29))
    for _ in 0..2 {
      for part in character.chars { tab.paste("Name", "{part}") }
      expect tab.value("Name") == "x".repeat(29) + character
    }
  }
}

test "any edit keeps the rest of the name, and takes as many whole characters as there's room for" {
  set_time_limit(300s)
  plain: List<Text> = ["a", "b", " "]
  kinds = each(plain, plain + ["é", "è", "🔥", "🇳🇴", family, accented(60), accented(140)])
  var rng = random.new(each(1, 2)), name = List<Text>(), caret = 0
  tab = open_phone()
  tab.click("Build a fire")
  tab.focus("Name")
  for _ in 0..30 {
    // Half of the edits go on from where the last one ended.
    var (from, to) = (caret, caret)
    if rng.below(2) == 0 {
      from = rng.below(name.size + 1)
      to = min(from + rng.below(4), name.size)
      press_keys(tab, "left ".repeat(max(caret - from, 0)) + "right ".repeat(max(from - caret, 0)))
      press_keys(tab, "shift+right ".repeat(to - from))
    }

    is_key = rng.below(3) == 0
    var entered: List<Text> = ["a"]
    if is_key {
      tab.press("a")
    } else {
      entered = List.filled_by(1 + rng.below(12), _ => kinds[rng.below(kinds.size)])
      tab.paste("Name", entered.join(""))
    }

    while not is_within_limits(name[..from] + entered + name[to..]) { _ = entered.pop() }
    name = name[..from] + entered + name[to..]
    caret = from + entered.size
    expect tab.value("Name") == name.join("")
  }
}

test "the draft's name has no more than 500 code points, whether it's pasted or was saved" {
  set_time_limit(120s)
  tab = open_phone()
  tab.click("Build a fire")
  tab.store(:local, "draft name", "\"{accented(501)}\"")
  expect tab.value("Name") == ""
  tab.type("Name", "Tea")
  tab.paste("Name", accented(498))
  expect tab.value("Name") == "Tea"
  tab.paste("Name", accented(497))
  expect tab.value("Name") == "Tea" + accented(497)
}

test "tabs share one draft, and Undo can't erase another tab's work" {
  set_time_limit(120s)
  (one, two) = (open_phone(), open_phone())
  for tab in [one, two] { tab.click("Build a fire") }
  build(one, "a1-b1")
  build(two, "d1")
  expect shows(one, built("a1-b1 d1")) and one.is_disabled("Undo")
  one.store(:local, "draft", `"soot"`)
  expect shows(one, Design.empty())
}

test "the keys stay in the hearth, use each tool, and leave a field and the fire in play alone" {
  set_time_limit(120s)
  tab = open_phone()
  play(tab, "c3<")
  tab.click("Build a fire")
  press_keys(tab, "left down l right up right l b left f left b w r h")
  expect shows(tab, built("a1-c1 b1+ c1*")) and tab.texts(css(".chosen")) == ["a1: wood."]
  press_keys(tab, "up up up up up l l down l right escape down down down")
  tab.key_down("x")
  tab.key_repeat("x")
  tab.key_up("x")
  expect shows(tab, built("a1"))
  tab.focus("Name")
  press_keys(tab, "z l l")
  expect tab.value("Name") == "zll" and shows(tab, built("a1"))
  tab.focus("Lay")
  press_keys(tab, "z")
  expect shows(tab, built("a1-c1 b1+ c1* a2"))
  press_keys(tab, "escape")
  expect score(tab) == "1 of 1"
}

test "a touch that's interrupted lays nothing" {
  set_time_limit(120s)
  tab = open_phone()
  tab.click("Build a fire")
  (x, y) = pixel_of(tab, 2.0, 0.0)
  tab.finger_down(css("canvas"), x, y)
  tab.cancel_touch()
  expect shows(tab, Design.empty())
}
