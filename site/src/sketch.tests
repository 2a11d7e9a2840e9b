import ./section { Tally, tally }

pub fn sketched(sketch: Str) -> List<Section> { parse(sketch) else panic("not a sketch") }

// Writes sections back as a sketch on one line, without the air at the end of each row.
pub fn drawn(sections: [Section]) -> Text {
  solid = sections.filter(section => not section.is_ash())
  var lines = List<Text>()
  for row in reverse 0..(solid.map(section => section.row + 1).max() else 0) {
    var line = ""
    for section in solid
        .filter(section => section.row == row)
        .sorted_by(section => section.column) {
      line.add(".".repeat(section.column - line.size))
      line.add(match section.stage {
        :wood => "="
        :blazing => "*"
        else => "+"
      })
    }

    lines.push(if line.is_empty() { "." } else { line })
  }

  lines.join(" ")
}

test "a sketch is read from the ground up, with a log for each run" {
  expect sketched(".+ =*.=") == [
    Section { log: 1, column: 0, row: 0, stage: :wood },
    Section { log: 1, column: 1, row: 0, stage: :blazing },
    Section { log: 2, column: 3, row: 0, stage: :wood },
    Section { log: 3, column: 1, row: 1, stage: :fading },
  ]
}

expect parse("==========") is none
expect parse("= = = = = =") is none
expect parse("=x=") is none
expect tally(sketched(".+ ==*.=")) == Tally { wood: 3, embers: 2, ash: 0 }
