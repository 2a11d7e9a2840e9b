import test_tabs { css, wait }
import ./design { built, second_supper, span_of, supper }
import ./lighting { design_of, lit, tangle }
import ./name { accented }
import ./night { night_fires }
import ./plan { code_of }
import ./player {
  ask, build, build_and_light, choose_fire, copy_to_draft, delete_mine, give, give_scores, light_as,
  listed, message, no_stars, open_phone, open_supper, paste_address, pick_mine, pixel_of, play,
  press_keys, reload, score, showing, shows, tab_to, tool_for, verdict,
}
import ./seal { sealed }

with test_tabs

test "a fire that's lit is played for stars of its own, and is known again however it's laid" {
  set_time_limit(300s)
  tab = open_phone()
  build_and_light(tab, "Supper", supper)
  expect showing(tab) == "Your fire Supper, 0 of 2"
  for (route, stars) in [("c2< b3> e3>", 2), ("b3> e3>", 3)] {
    tab.press("r")
    play(tab, route)
    wait(2s)
    expect tab.name_of(css(".message .stars")) == "{stars} of 3 stars"
    expect listed(tab) == ["Supper, {stars} of 3 stars", no_stars]
      and not tab.is_visible("Next fire")
  }

  tab.click("Build a fire")
  expect shows(tab, built(supper))
  tab.click("Clear the hearth")
  tab.click("Copy “Supper” to the draft")
  build(tab, "e3x e3-f3 g3-h3")
  light_as(tab, "Supper")
  expect showing(tab) == "Your fire Supper, 0 of 3"
  expect listed(tab) == ["Supper, 3 of 3 stars", "Supper, 0 of 3 stars", no_stars]
  play(tab, "c2< b3> e3>")
  build_and_light(tab, "Lunch", "e1-g1 c5-g5 e5-h5 b5-c5 e1*")
  expect showing(tab) == "Your fire Supper, 0 of 2"
  expect listed(tab) == ["Supper, 3 of 3 stars", "Supper, 3 of 3 stars", no_stars]
}

test "Supper can be built by the keys alone" {
  set_time_limit(120s)
  tab = open_phone()
  press_keys(tab, "tab tab enter right right right right l right right l")
  press_keys(tab, "up up up up l left left left left l l left l")
  press_keys(tab, "right right right l right right right l down down down down left left left b")
  tab_to(tab, "Name")
  press_keys(tab, "S u p p e r enter")
  wait(100ms)
  expect showing(tab) == "Your fire Supper, 0 of 2" and shows(tab, built(supper))
  press_keys(tab, "h right h right")
  expect score(tab) == "2 of 2"
}

test "a name that's typed past its end stops there, and joins no words" {
  set_time_limit(120s)
  tab = open_phone()
  build_and_light(tab, "The longest night of the year again", supper)
  expect showing(tab) == "Your fire The longest night of the year, 0 of 2"
}

test "Supper can be built by touch, on a screen 360 wide" {
  set_time_limit(120s)
  tab = open_phone()
  tab.tap("Build a fire")
  for step in supper.words() {
    tab.tap(tool_for(step))
    span = span_of(step.replace("*", ""))
    (from, to) =
      (pixel_of(tab, F64(span.left), F64(span.row)), pixel_of(tab, F64(span.right), F64(span.row)))
    tab.finger_down(css("canvas"), from.0, from.1)
    if from != to { tab.finger_move(css("canvas"), to.0, to.1) }
    tab.finger_up()
  }

  tab.tap("Light it")
  wait(100ms)
  expect showing(tab) == "Your fire My fire, 0 of 2" and shows(tab, built(supper))
}

test "each refusal says why, leaves the draft as it was, and adds no fire" {
  set_time_limit(300s)
  tab = open_phone()
  tab.click("Build a fire")
  for (steps, why) in [
    ("", "It has no ember."),
    ("d1-f1 e1*", "It has too little wood off the ground."),
    ("d2 f2", "The kettle can already rest on it."),
    ("d2x f2x d2-f2", "It can't be won by any run of pokes."),
    (tangle, "It's too tangled. There's no win in 9 pokes or fewer."),
  ] {
    if steps == tangle {
      tab.click("Clear the hearth")
      tab.type("Left foot", "g")
    }

    build(tab, steps)
    expect verdict(tab) == ""
    before = tab.name_of(css("canvas"))
    light_as(tab, "")
    expect verdict(tab) == "This fire won't light. {why}" and tab.name_of(css("canvas")) == before
  }

  expect listed(tab) == [no_stars]
}

test "changing the draft or leaving ends the wait" {
  set_time_limit(120s)
  tab = open_phone()
  tab.click("Build a fire")
  tab.click("Copy “First Poke” to the draft")
  tab.click("Light it")
  expect verdict(tab) == "Working out par…"
  match each(0..4) {
    0 => press_keys(tab, "l l")
    1 => tab.type("Name", "x")
    2 => tab.click("Back to play")
    else => choose_fire(tab, 1)
  }

  wait(1s)
  expect verdict(tab) == "" and listed(tab) == [no_stars]
}

test "hints on your own fire lead on, or say that it's too tangled" {
  set_time_limit(300s)
  tab = open_phone()
  for (number, original, poke, words) in [
    (1, 17, "b1<", "That leaves 4 more pokes to find."),
    (2, 14, "c2<", "This one's too tangled for a hint."),
  ] {
    give(tab, number, lit("Copy {original}", design_of(night_fires[original - 1])))
    pick_mine(tab, number)
    play(tab, poke)
    expect ask(tab).ends_with(words)
  }
}

test "tabs that light fires at the same time lose none, and the first name stays" {
  set_time_limit(300s)
  tabs = [open_phone(), open_phone(), open_phone()]
  for tab in tabs { tab.click("Build a fire") }
  build(tabs[0], supper)
  tabs[0].type("Name", "Supper")
  for tab in tabs { tab.click("Light it") }
  give(tabs[0], 1, lit("Tea", built(second_supper)))
  wait(100ms)
  for tab in tabs {
    expect showing(tab) == "Your fire Supper, 0 of 2"
    expect listed(tab) == ["Tea, 0 of 3 stars", "Supper, 0 of 3 stars", no_stars]
  }
}

test "a fire that can't be stored is reported, and lasts for the visit" {
  set_time_limit(120s)
  warning = "Storage is full or turned off, so a fire that's new will last only for this visit."
  tab = open_phone()
  tab.set_storage_full(true)
  build_and_light(tab, "Supper", supper)
  play(tab, "c2<")
  choose_fire(tab, 2)
  expect tab.is_visible(warning) and listed(tab) == ["Supper 1 poke, 0 of 3 stars", no_stars]
  tab.set_storage_full(false)
  tab.click("Build a fire")
  light_as(tab, "Lunch")
  expect showing(tab) == "Your fire Supper, 1 of 2" and not tab.is_visible(warning)
  expect tab.stored(:local, "fire/" + code_of(built(supper))) is not none
}

test "a copy of a night's fire has its own score, and deleting it asks first and leaves the night's" {
  set_time_limit(120s)
  tab = open_phone()
  tab.click("Build a fire")
  tab.click("Copy “First Poke” to the draft")
  light_as(tab, "First Poke")
  play(tab, "g3<")
  expect listed(tab) == ["First Poke, 3 of 3 stars", no_stars]
  choose_fire(tab, 1)
  play(tab, "g3<")
  tab.click("Choose a fire")
  for answer in ["Cancel", "Delete"] {
    tab.click("Delete First Poke")
    tab.click(answer)
  }

  tab.click("Close")
  expect listed(tab) == ["You have 3 of 54 stars"]
    and showing(tab) == "Fire 1 of 18 First Poke, 1 of 1"
  expect tab.stored(:local, "scores") == `{"best":{"First Poke":1}}`
}

test "deleting the fire that you're on goes to the first unwon, or to fire 1, and leaves the rest" {
  set_time_limit(120s)
  (won, heading) = each((2, "Fire 3 of 18"), (18, "Fire 1 of 18"))
  (first, second) = (lit("Supper", built(supper)), lit("Tea", built(second_supper)))
  scores = night_fires[..won].map(fire => "\"{fire.name}\":9").join(",") + ",\"{second.id()}\":4"
  tab = open_phone()
  tab.store(:local, "scores", `{"best":{` + scores + ",\"{first.id()}\":2}}")
  for number, fire in [first, second] {
    give(tab, number, fire)
    tab.store(:local, "pokes/{fire.id()}", "c2<")
  }

  pick_mine(tab, 1)
  delete_mine(tab, "Supper")
  expect tab.is_visible(heading) and listed(tab)[0] == "Tea 1 poke, 2 of 3 stars"
  expect tab.stored(:local, "scores") == `{"best":{` + scores + "}}"
  expect not tab.stored_keys(:local).any(key => key.ends_with(first.id()))
}

test "deleting the fire in play from over the draft leaves the list open, and the draft as it was" {
  set_time_limit(120s)
  tab = open_supper()
  copy_to_draft(tab)
  expect tab.is_visible("Replace “Supper”")
  delete_mine(tab, "Supper")
  expect tab.is_visible("From dusk until dawn") and tab.count(css(".mine")) == 0
  tab.click("Close")
  expect shows(tab, built(supper)) and tab.count(css("button.replace")) == 0 and verdict(tab) == ""
  expect tab.is_visible("Copy “First Poke” to the draft")
}

test "tabs keep each other's fires, a damaged one costs no other, and a deleted one has no pokes" {
  set_time_limit(300s)
  (one, two) = (open_phone(), open_phone())
  build_and_light(one, "Supper", supper)
  build_and_light(two, "Tea", second_supper)
  play(two, "c2<")
  three = open_phone()
  expect showing(three) == "Your fire Tea, 1 of 3"
  expect listed(three) == ["Supper, 0 of 3 stars", "Tea 1 poke, 0 of 3 stars", no_stars]
  key = "fire/" + code_of(built(supper))
  three.store(:local, key, three.stored(:local, key).map(text => text.replace("bwW", "wbW")))
  for tab in [one, two, three] { tab.close() }
  four = open_phone()
  expect showing(four) == "Your fire Tea, 1 of 3"
    and listed(four) == ["Tea 1 poke, 0 of 3 stars", no_stars]
  delete_mine(four, "Tea")
  expect showing(four) == "Fire 1 of 18 First Poke, 0 of 1"
  four.click("Build a fire")
  light_as(four, "Tea")
  expect showing(four) == "Your fire Tea, 0 of 3"
}

test "a tab that's on a fire that another deletes keeps its heap, and saves nothing for it" {
  set_time_limit(120s)
  one = open_phone()
  build_and_light(one, "Supper", supper)
  two = open_phone()
  delete_mine(two, "Supper")
  expect one.is_visible("This fire is no longer among yours, so nothing is saved for it.")
  play(one, "b3> e3>")
  one.press("z")
  expect score(one) == "1 of 2" and one.stored(:local, "scores") is none
  one.click("Build a fire")
  light_as(one, "Lunch")
  expect showing(one) == "Your fire Lunch, 0 of 2"
}

test "a saved score that beats your fire's par counts as none, and gives way to the next win" {
  set_time_limit(120s)
  tab = open_phone()
  give_scores(tab, [(code_of(built(supper)), 1)])
  build_and_light(tab, "Supper", supper)
  expect listed(tab) == ["Supper, 0 of 3 stars", no_stars]
  play(tab, "c2< b3> e3>")
  expect listed(tab) == ["Supper, 2 of 3 stars", no_stars]
}

test "deleting a fire takes it even if it was never stored, and makes room for another that wasn't" {
  set_time_limit(120s)
  tab = open_phone()
  tab.set_storage_full(true)
  build_and_light(tab, "Supper", supper)
  play(tab, "c2<")
  tab.click("Build a fire")
  tab.click("Copy “Supper” to the draft")
  build(tab, "e3x e3-f3 g3-h3")
  light_as(tab, "Tea")
  tab.set_storage_full(false)
  delete_mine(tab, "Supper")
  expect tab.count(css(".message [role=alert]")) == 0
  tab.reload()
  expect listed(tab) == ["Tea, 0 of 3 stars", no_stars]
}

test "a damaged fire that's lit again has its pokes" {
  set_time_limit(120s)
  tab = open_phone()
  build_and_light(tab, "Supper", supper)
  play(tab, "c2<")
  tab.store(:local, "fire/" + code_of(built(supper)), "soot")
  tab.reload()
  expect showing(tab) == "Fire 1 of 18 First Poke, 0 of 1" and listed(tab) == [no_stars]
  tab.click("Build a fire")
  light_as(tab, "Lunch")
  expect showing(tab) == "Your fire Lunch, 1 of 2"
}

test "a tab that's on a fire that another renames shows the new name, and plays on as it was" {
  set_time_limit(120s)
  tab = open_phone()
  build_and_light(tab, "Supper", supper)
  play(tab, "c2<")
  paste_address(tab, "/#soot")
  hint = ask(tab)
  give(tab, 1, lit("Tea", built(supper)))
  expect showing(tab) == "Your fire Tea, 1 of 2" and message(tab) == hint
  expect tab.is_visible("This link can't be read. It may have been cut short.")
  tab.click("Start over")
  give(tab, 1, lit("Lunch", built(supper)))
  tab.click("Undo")
  expect showing(tab) == "Your fire Lunch, 1 of 2"
}

test "a fire that was saved with over 500 code points in its name is My fire, and loses nothing" {
  set_time_limit(120s)
  code = code_of(built(supper))
  tab = open_phone()
  tab.store(:local, "fire/{code}", sealed("1/{code}/b3> e3>/{accented(501)}"))
  give_scores(tab, [(code, 2)])
  tab.store(:local, "pokes/{code}", "c2<")
  give(tab, 2, lit("Tea", built(second_supper)))
  expect listed(tab) == ["My fire 1 poke, 3 of 3 stars", "Tea, 0 of 3 stars", no_stars]
  reload(tab)
  pick_mine(tab, 1)
  copy_to_draft(tab)
  tab.type("Name", "Cocoa")
  tab.click("Replace “My fire”")
  wait(100ms)
  expect listed(tab) == ["Cocoa 1 poke, 3 of 3 stars", "Tea, 0 of 3 stars", no_stars]
}
