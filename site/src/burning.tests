import ./sketch { drawn, sketched }

fn after(steps: Int, sketch: Str) -> Text {
  var sections = sketched(sketch)
  for _ in 0..steps { sections = burn(sections) }
  drawn(sections)
}

test "fire creeps along a log, and leaves one coal at its end" {
  expect after(1, "*===") == "**=="
  expect after(2, "*===") == "++*="
  expect after(3, "*===") == "..+*"
  expect after(4, "*===") == "...+"
  expect after(9, "*===") == "...+"
}

test "fire crosses neither a gap nor a corner" {
  expect after(3, "*.=") == "*.="
  expect after(3, ".= *") == ".= *"
}

test "fire spreads up and down to other logs" { expect after(1, "= * =") == "* * *" }

test "wood that's shut in doesn't catch" { expect after(1, ".= ==*==") == ".= ==**=" }

test "an ember that's shut in keeps its heat, and still lights its neighbors" {
  expect after(1, ".= =**=") == ".* **+*"
}

test "air comes in at the edges of the hearth and from a gap below" {
  expect after(1, "= =*") == "= **"
  expect after(1, ".= ==* =.=") == ".= =** =.*"
}
