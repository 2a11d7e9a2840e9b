// A design and its name, written as text so that they can be saved or sent.
import ./alike { are_alike }
import ./design { Design, narrowest }
import ./heap { Heap }
import ./kettle { Kettle }
import ./name { Name, tidy_name }
import ./section { Column, Section, Stage, columns, rows }
import ./shape { same_shape_is_alike, shape_of }

const code_size = columns * rows + 2

// A mark for each square, and then the feet. The order of laying leaves no trace in it.
pub fn code_of(design: Design) -> Text {
  shape_of(design.heap) + "{design.kettle.left}{design.kettle.right}"
}

// Two designs share a code only if their logs, embers and feet are the same.
pub proof fn same_code_is_same_fire(a: Design, b: Design) {
  require code_of(a) == code_of(b)
  claim are_alike(a.heap.sections, b.heap.sections) and a.kettle == b.kettle

  same_shape_is_alike(shape_of(a.heap), a.heap, b.heap)
}

table stage_of(mark: u8) -> Stage? {
  'w' or 'W' => :wood
  'b' or 'B' => :blazing
  'f' or 'F' => :fading
  else       => none
}

// Returns none unless this is just what `code_of` writes, so a log can't hang in the air.
pub fn read_code(code: Str) -> Design? {
  claim if result is some(design) { code_of(design) == code }

  if code.size != code_size { return none }
  var sections = List<Section>(), log = 1
  for square, mark in code.bytes[..columns * rows] {
    stage = stage_of(mark) else continue
    sections.push(Section { log, column: square % columns, row: square / columns, stage })
    if mark is 'A'..='Z' { log += 1 }
  }

  left = try Column.of(try code[code_size - 2].to_digit(10))
  right = try Column.of(try code[code_size - 1].to_digit(10))
  if right - left < narrowest { return none }
  design = try Design.of(try Heap.of(sections), Kettle { left, right })
  if code_of(design) == code { design } else { none }
}

// A plan's design is always read from its code. So a search tries its pokes in one order, and
// gives up at the same place for whoever built it as for whoever is sent it.
pub type Plan { pub readonly name: Name, pub readonly code: Text, pub readonly design: Design }
  claim read_code(@code) == @design

pub fn Plan.new(typed_name: Str, design: Design) -> Plan {
  claim result.code == code_of(design) and result.name == tidy_name(typed_name)

  code = code_of(design)
  Plan {
    name: tidy_name(typed_name),
    code,
    design: read_code(code) else panic("a code can't be read"),
  }
}

// Returns none unless some plan has just this name and code.
pub fn Plan.read(name: Str, code: Str) -> Plan? {
  claim if result is some(plan) { plan.name == name and plan.code == code }

  if tidy_name(name) != name { return none }
  Plan { name, code, design: try read_code(code) }
}
