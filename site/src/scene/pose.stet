// How each section looks at one instant. The rules move in steps, and poses fill in between them.
import ../burning { has_air }
import ../piece { is_joined }
import ../section { Section, Stage }
import ./camera { row_height, top_of_row }

pub type End = joined | sawn | burnt

// `x` and `y` are the top left corner. `age` is 0 for wood, 1 when blazing, 2 when fading and 3
// for ash, and `air` is 1 if the section can breathe.
pub data Pose { index: Int, log: Int, x: F64, y: F64, age: F64, air: F64, left: End, right: End }

pub fn poses_of(sections: [Section]) -> List<Pose> {
  List.filled_by(sections.size, index => {
    section = sections[index]
    Pose {
      index,
      log: section.log,
      x: F64(section.column),
      y: top_of_row(F64(section.row)),
      age: age_of(section.stage),
      air: if has_air(sections, section) { 1.0 } else { 0.0 },
      left: end_between(sections, index, index - 1),
      right: end_between(sections, index, index + 1),
    }
  })
}

table age_of(stage: Stage) -> F64 {
  :wood    => 0.0
  :blazing => 1.0
  :fading  => 2.0
  :ash     => 3.0
}

fn end_between(sections: [Section], index: Int, neighbor: Int) -> End {
  if is_joined(sections, min(index, neighbor)) { return :joined }
  if sections.get(neighbor)?.log == sections[index].log { :burnt } else { :sawn }
}

pub fn Pose.middle(self) -> (F64, F64) { (@x + 0.5, @y + row_height / 2.0) }

pub fn Pose.covers(self, x: F64, y: F64) -> Bool {
  @x <= x < @x + 1.0 and @y <= y < @y + row_height and @crumbled() < 1.0
}

// Each of these runs from 0 to 1.
pub fn Pose.caught(self) -> F64 { @age.clamp(0.0, 1.0) }
pub fn Pose.faded(self) -> F64 { (@age - 1.0).clamp(0.0, 1.0) }
pub fn Pose.crumbled(self) -> F64 { (@age - 2.0).clamp(0.0, 1.0) }
pub fn Pose.heat(self) -> F64 { (@caught() - 0.55 * @faded()) * (1.0 - @crumbled()) }
