test "an edit is the text that it was read from, and cutting it never breaks a limit" (
  start: Text,
  selected: Text,
  end: Text,
  entered: Text,
  times: u8,
) {
  name = start + selected + end
  if not is_within_limits(name) { return }
  typed = start + entered.repeat(times) + end
  whole = Edit(name, typed, typed.size - end.size)
  expect whole.text() == typed and whole.after == end

  kept = whole.cut_short()
  expect Name.of(kept.text()) is not none
  expect is_within_limits(kept.text()) or kept.entered.is_empty()
}

test "an edit keeps the end of the name, even if it leaves the caret inside what it entered" {
  expect Edit("Tea time", "Tea (🔥)time", 5)
    == Edit { before: "Tea ", entered: "(🔥)", after: "time" }
}

test "a character that's pasted over one that it begins like is taken whole or not at all" {
  kept = Edit("xe\u{301}", "xe" + "\u{300}".repeat(500), 1002).cut_short()
  expect kept.text() == "x"
}
