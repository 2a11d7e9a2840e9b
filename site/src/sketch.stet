// A sketch is a heap written as text, with its top row first. `=` is wood, `*` is a blazing ember,
// `+` is a fading one and `.` is air. Each unbroken run of sections is one log.
import ./section { Column, Row, Section, Stage }

table stage_of(mark: u8) -> Stage? {
  '='  => :wood
  '*'  => :blazing
  '+'  => :fading
  else => none
}

// Returns none if the sketch has an unknown mark, or doesn't fit the hearth.
pub fn parse(sketch: Str) -> List<Section>? {
  var sections = List<Section>(), log = 0
  for row, line in sketch.words().list().reversed() {
    for column, mark in line.bytes {
      if mark == '.' { continue }
      if column == 0 or line[column - 1] == '.' { log += 1 }
      sections.push(Section {
        log,
        column: try Column.of(column),
        row: try Row.of(row),
        stage: try stage_of(mark),
      })
    }
  }

  sections
}
