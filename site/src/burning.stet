// How the fire spreads. A section burns only while it has both air and a glowing neighbor.
import ./section { Section, Stage, is_filled }

// Only the ground and other sections shut out the air.
pub fn has_air(sections: [Section], section: Section) -> Bool {
  claim result == touches_air(sections, section)

  (column, row) = (section.column, section.row)
  not is_filled(sections, column, row + 1)
    or not is_filled(sections, column - 1, row)
    or not is_filled(sections, column + 1, row)
    or (row > 0 and not is_filled(sections, column, row - 1))
}

pub fn has_glowing_neighbor(sections: [Section], section: Section) -> Bool {
  claim result == touches_fire(sections, section)

  sections.any(
    other => other.is_ember()
      and (other.column - section.column).abs() + (other.row - section.row).abs() == 1
  )
}

table next_stage(stage: Stage) -> Stage {
  :wood    => :blazing
  :blazing => :fading
  :fading  => :ash
  :ash     => :ash
}

// Advances the fire by one step. Every section is judged by how things stood before the step.
pub fn burn(sections: [Section]) -> List<Section> {
  claim result.size == sections.size
  claim every i, before in sections { result[i] == Section { ..before, stage: result[i].stage } }

  // A section with both air and fire loses one step of its fuel, and any other keeps what it has.
  claim every i, before in sections {
    if before.stage != :ash and touches_air(sections, before) and touches_fire(sections, before) {
      fuel(result[i].stage) == fuel(before.stage) - 1
    } else {
      result[i].stage == before.stage
    }
  }

  sections.map(section => {
    is_burning = has_glowing_neighbor(sections, section) and has_air(sections, section)
    if is_burning { Section { ..section, stage: next_stage(section.stage) } } else { section }
  })
}

// How many more steps a section can burn for.
pub spec fn fuel(stage: Stage) -> Int {
  match stage {
    :wood => 3
    :blazing => 2
    :fading => 1
    :ash => 0
  }
}

// Squares touch along a side, and not at a corner.
spec fn touches(section: Section, column: Int, row: Int) -> Bool {
  (row == section.row and (column == section.column - 1 or column == section.column + 1))
    or (column == section.column and (row == section.row - 1 or row == section.row + 1))
}

pub spec fn touches_fire(sections: [Section], section: Section) -> Bool {
  any other in sections {
    0 < fuel(other.stage) < 3 and touches(section, other.column, other.row)
  }
}

spec fn is_air(sections: [Section], column: Int, row: Int) -> Bool {
  row >= 0 and every other in sections {
    other.stage == :ash or other.column != column or other.row != row
  }
}

pub spec fn touches_air(sections: [Section], section: Section) -> Bool {
  is_air(sections, section.column - 1, section.row)
    or is_air(sections, section.column + 1, section.row)
    or is_air(sections, section.column, section.row - 1)
    or is_air(sections, section.column, section.row + 1)
}
