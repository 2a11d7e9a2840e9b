// One character, of this many code points.
pub fn accented(code_points: Size) -> Text { "e" + "\u{301}".repeat(code_points - 1) }

// One character, of seven code points.
pub const family = "\u{1f468}\u{200d}\u{1f469}\u{200d}\u{1f467}\u{200d}\u{1f466}"

test "a name is trimmed, cut to 30 characters, and never blank" {
  expect tidy_name(" \u{a0}Supper\t") == "Supper" and tidy_name(" \u{3000} ") == "My fire"
  for character in ["a", "🔥", "e\u{301}", "🇳🇴"] {
    expect tidy_name("  " + character.repeat(31)) == character.repeat(30)
  }

  expect tidy_name("a".repeat(29) + " b") == "a".repeat(29)
}

test "an edit is the text that it was read from, and cutting it never breaks a limit" (
  start: Text,
  selected: Text,
  end: Text,
  entered: Text,
  times: u8,
) {
  name = start + selected + end
  if not is_within_limits(name) { return }
  typed = start + entered.repeat(times) + end
  whole = Edit(name, typed, typed.size - end.size)
  expect whole.text() == typed and whole.after == end

  kept = whole.cut_short()
  expect Name.of(kept.text()) is not none
  expect is_within_limits(kept.text()) or kept.entered.is_empty()
}

test "an edit keeps the end of the name, even if it leaves the caret inside what it entered" {
  expect Edit("Tea time", "Tea (🔥)time", 5)
    == Edit { before: "Tea ", entered: "(🔥)", after: "time" }
}

test "a character that's pasted over one that it begins like is taken whole or not at all" {
  kept = Edit("xe\u{301}", "xe" + "\u{300}".repeat(500), 1002).cut_short()
  expect kept.text() == "x"
}
