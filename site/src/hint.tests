import random
import test_tabs { css, wait }
import ./attempt { attempt_after }
import ./lighting { design_of, lit }
import ./model { can_win_within }
import ./night { night_fires }
import ./player { Gesture, aim, ask, choose_fire, finish, message, open_camp, play, score }
import ./wording { describe_scene }

test "a player who follows the hints from the start is always on the route" {
  fire = night_fires[each(0..night_fires.size)]
  var attempt = Attempt(fire)
  while hint_on_route(attempt) is some(:next(poke, to_go)) {
    expect attempt.pokes.size + to_go == fire.par()
    piece = attempt.heap.piece_at(poke.column, poke.row) else panic("the hint points at air")
    _ = attempt.poke(attempt.heap.poke_for(piece, poke.toward))
  }

  expect attempt.outcome() == :won
}

test "hints lead to a win from off the route, and choose the log to poke" with test_tabs {
  tab = open_camp()
  choose_fire(tab, 3)
  tab.click("Hint")
  expect message(tab) == "Poke the marked log to the right. That leaves 1 more poke to find."
  play(tab, "f3<")
  tab.click("Hint")
  wait(2s)
  expect message(tab) == "Poke the marked log to the left. That leaves 1 more poke to find."
  expect tab.has_text(css(".chosen"), "Row 1, from column 6:")
  tab.press("left")
  tab.press("h")
  wait(2s)
  expect message(tab) == "Poke the marked log to the right. That's all it needs."
  tab.press("right")
  wait(2s)
  expect tab.is_visible("The kettle's on!") and tab.is_disabled("Hint")
}

test "a hint says how far to go back" with test_tabs {
  tab = open_camp()
  choose_fire(tab, 4)
  play(tab, "e2> b2<")
  tab.click("Hint")
  wait(2s)
  expect message(tab) == "This fire can't be won from here. Undo 1 poke to get back on track."
  choose_fire(tab, 3)
  play(tab, "b1<")
  tab.click("Hint")
  wait(2s)
  expect message(tab) == "There's no quick way from here. Undo 1 poke to get back on track."
}

test "a hint doesn't throw away a fire that's one Undo from a win" with test_tabs {
  set_time_limit(120s)
  tab = open_camp()
  choose_fire(tab, 17)
  play(tab, "b1< d5< a2> d3> d2> e2>")
  expect ask(tab) == "This fire can't be won from here. Undo 1 poke to get back on track."
  tab.click("Undo")
  expect ask(tab) == "Poke the marked log to the right. That's all it needs."
  expect tab.has_text(css(".chosen"), "Row 4, from column 2:")
}

test "hints lead to a distant win, while that still earns two stars" with test_tabs {
  set_time_limit(300s)
  (number, first, more, final_score) = each((17, "b1<", 4, "6 of 5"), (14, "e1>", 5, "7 of 5"))
  tab = open_camp()
  choose_fire(tab, number)
  play(tab, first)
  for step in 0..=more {
    words = ask(tab)
    expect step > 0 or words.ends_with("That leaves {more} more pokes to find.")
    tab.press(if words.starts_with("Poke the marked log to the left.") { "left" } else { "right" })
  }

  wait(2s)
  expect score(tab) == final_score and tab.name_of(css(".message .stars")) == "2 of 3 stars"
}

test "past two stars, a hint offers a near win, and looks for no distant one" {
  set_time_limit(300s)
  expect hint_for(attempt_after(night_fires[2], "f3< f1< b1>")) is :next(_, 2)
  expect hint_for(attempt_after(night_fires[13], "c2<")) == :go_back(1, false)
}

test "a hint that's still being worked out is dropped when the heap changes" with test_tabs {
  (key, advice) =
    each(("z", "Wood catches where"), ("r", "Wood catches where"), ("right", "Par has slipped by"))
  tab = open_camp()
  choose_fire(tab, 3)
  play(tab, "b1<")
  tab.click("Hint")
  expect message(tab) == "Staring into the flames…"
  tab.press(key)
  wait(2s)
  expect message(tab).starts_with(advice)
}

test "a hint that comes late doesn't swap the log that's been chosen since" with test_tabs {
  tab = open_camp()
  choose_fire(tab, 3)
  play(tab, "f3<")
  for key in ["h", "up"] { tab.press(key) }
  expect message(tab) == "Staring into the flames…"
  wait(2s)
  expect message(tab).starts_with("Poke the marked log")
  expect tab.texts(css(".chosen")) == ["Row 3, from column 3: wood, wood."]
}

test "any gesture makes the poke that it aimed, though a hint comes meanwhile" with test_tabs {
  set_time_limit(120s)
  (gesture, heap) = (each(Gesture.all), attempt_after(night_fires[2], "f3<").heap)
  tab = open_camp()
  choose_fire(tab, 3)
  play(tab, "f3<")
  wait(2s)
  for poke in heap.pokes() {
    tab.press("h")
    aim(tab, gesture, heap, poke)
    expect message(tab) == "Staring into the flames…"
    wait(100ms)
    expect message(tab).starts_with("Poke the marked log")
    finish(tab, gesture, poke)
    after = heap.poked(poke)?.after else panic("a listed poke was refused")
    expect tab.name_of(css("canvas")) == describe_scene(after, night_fires[2].kettle)
    tab.press("z")
  }
}

test "after any first poke, a hint that gives up has missed no win of four pokes or fewer" {
  set_time_limit(300s)
  fire = night_fires[each(0..night_fires.size)]
  for poke in fire.start.pokes() {
    after = fire.start.poked(poke)?.after else panic("a listed poke was refused")
    var search = Search(after, fire.kettle)
    has_given_up = search.advance(heaps_to_try) == :unfinished
    expect not (has_given_up and can_win_within(after, fire.kettle, 4))
  }
}

test "in aimless play, a hint goes back just to where one last offered a poke" {
  set_time_limit(300s)
  index = each(0..night_fires.size)
  var rng = random.new(index)
  for _ in 0..3 {
    var attempt = Attempt(night_fires[index]), last_offered = 0
    while attempt.outcome() == :undecided and attempt.pokes.size < 7 {
      match hint_for(attempt) {
        :next(_, _) => last_offered = attempt.pokes.size
        :go_back(undos, _) => expect attempt.pokes.size - undos == last_offered
        :too_tangled => panic("a hint gave up on one of the night's fires")
      }

      pokes = attempt.heap.pokes()
      _ = attempt.poke(pokes[rng.below(pokes.size)])
    }
  }
}

test "a hint counts back through a long shuffle to and fro" {
  set_time_limit(120s)
  route = "b2< g3> b3> c3< g2> b1< a2> b2< b3< " + "i1< h1> ".repeat(100)
  expect hint_for(attempt_after(night_fires[11], route)) == :go_back(208, false)
}

test "on a copy of a fire, a hint finds a distant win, unless it has to meet too many heaps" {
  set_time_limit(300s)
  expect hint_for(attempt_after(lit("", design_of(night_fires[16])), "b1<")) is :next(_, 5)
  expect hint_for(attempt_after(lit("", design_of(night_fires[13])), "c2<")) == :too_tangled
}

// The night's fire 14 has no two-star win after c2<, which is more than its copy can find out.
test "counting back passes over a heap that's too tangled" {
  set_time_limit(300s)
  mine = lit("", design_of(night_fires[13]))
  expect hint_for(attempt_after(mine, "c2< b2> c2<")) == :go_back(3, false)
}
