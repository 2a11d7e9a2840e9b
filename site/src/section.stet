// A log is a row of sections, and each section fills one square of the hearth.

pub const columns = 9
pub const rows = 5

pub type Column = Int where 0 <= it < columns

// Rows count up from the ground.
pub type Row = Int where 0 <= it < rows

// Squares are named as on a chessboard.
pub fn column_name(column: Int) -> Text { "{Char(u8('a' + column))}" }
pub fn square_name(column: Int, row: Int) -> Text { "{column_name(column)}{row + 1}" }

// An ember is blazing when it has just caught, and fading when its next step will make it ash.
pub type Stage = wood | blazing | fading | ash

// Ash takes up no room. It keeps the place where it crumbled only so that it can be drawn.
pub data Section { log: Int, column: Column, row: Row, stage: Stage }

pub fn Section.is_wood(self) -> Bool { @stage == :wood }
pub fn Section.is_ember(self) -> Bool { @stage is :blazing | :fading }
pub fn Section.is_ash(self) -> Bool { @stage == :ash }

pub fn Section.fills(self, column: Int, row: Int) -> Bool {
  @column == column and @row == row and not @is_ash()
}

pub fn is_filled(sections: [Section], column: Int, row: Int) -> Bool {
  sections.any(section => section.fills(column, row))
}

// No two sections fill the same square.
pub spec fn are_apart(sections: [Section]) -> Bool {
  every i, a in sections {
    every j, b in sections {
      i == j or a.stage == :ash or b.stage == :ash or a.column != b.column or a.row != b.row
    }
  }
}

pub data Tally { wood: Int, embers: Int, ash: Int }

pub fn tally(sections: [Section]) -> Tally {
  // Every section is accounted for, and none twice.
  claim result.wood + result.embers + result.ash == sections.size
  claim result.wood == sections.count(section => section.stage == :wood)
  claim result.ash == sections.count(section => section.stage == :ash)

  var wood = 0, embers = 0, ash = 0
  for section in sections {
    match section.stage {
      :wood => wood += 1
      :blazing | :fading => embers += 1
      :ash => ash += 1
    }
  }

  Tally { wood, embers, ash }
}
