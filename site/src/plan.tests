import random
import ./design { Span, built, second_supper, supper }
import ./piece { pieces }

// A design after a run of changes of every kind.
pub fn random_design(seed: u32) -> Design {
  var rng = random.new(seed), design = Design.empty()
  for _ in 0..rng.below(60) {
    (column, row) = (rng.below(9), rng.below(5))
    match rng.below(8) {
      0 => _ = design.remove(column, row)
      1 | 2 => design.set_stage(column, row, Stage.all[rng.below(3)])
      3 => design.move_left_foot(rng.below(7))
      else => _ = design.lay(Span {
        row,
        left: column,
        right: min(column + rng.below(4), 8),
      }) catch _ {
        continue
      }
    }
  }

  design
}

// Each log's place and stages, whichever was laid first.
pub fn logs_of(heap: Heap) -> Set<List<(Int, Int, Stage)>> {
  Set.of(
    pieces(heap.sections).map(
      log => heap.sections[log.first..=log.last].map(it => (Int(it.column), Int(it.row), it.stage))
    )
  )
}

test "any design reads back from its code with the same logs, embers and feet" (seed: u32) {
  design = random_design(seed)
  again = read_code(code_of(design)) else panic("a code can't be read")
  expect logs_of(again.heap) == logs_of(design.heap) and again.kettle == design.kettle
}

test "the order of laying makes no difference to a plan, but a cut or the feet do" {
  var design = built("e1-g1 c5-g5 e5-h5 b5-c5 e1*")
  expect Plan("Supper", design) == Plan("Supper", built(supper))
  expect code_of(design) != code_of(built(second_supper))
  design.move_right_foot(6)
  expect code_of(design) != code_of(built(supper))
}

test "a code is refused if nobody could have built it" {
  (from, to) = each(
    ("35", "34"),
    ("35", "38"),
    ("35", "53"),
    ("35", "79"),
    ("35", "3"),
    ("35", "é"),
    ("bwW", "..."),
    ("bwW", "bww"),
    ("bwW", "bxW"),
    ("....bwW..", "....bwwww"),
    (".35", "w35"),
  )
  code = code_of(built(supper))
  expect code.contains(from) and read_code(code.replace(from, to)) is none
}

test "whatever is typed, the plan reads back" (typed: Text, times: u8) {
  plan = Plan(typed.repeat(times), built(supper))
  expect Plan.read(plan.name, plan.code) == plan
}
