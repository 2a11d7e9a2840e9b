import ./design { Design, built, second_supper, supper }
import ./fire { write_route }
import ./model { can_win_within }
import ./night { night_fires }

pub fn lit(name: Str, design: Design) -> Fire {
  :lit(fire) = light(Plan(name, design)) else panic("the fire was refused")
  fire
}

pub fn design_of(fire: Fire) -> Design {
  Design.of(fire.start, fire.kettle) else panic("nobody could have built it")
}

pub const unwinnable = "d1-f1 e1* d2-f2"
pub const tangle = "a1-b1 c1-d1 a2-b2 c2-d2 a3-b3 c3-d3 a4-b4 c4-d4 a5-b5 c5-d5 i1 i1*"

test "a fire's par is its shortest win" {
  expect write_route(lit("Supper", built(supper)).route) == "b3> e3>"
  expect lit("Supper", built(second_supper)).par() == 3
}

test "a fire that can't be played is refused, for the plainest reason" {
  (steps, reason) = each<(Str, Refusal)>(
    ("", :ruined(:gone_out)),
    ("d1-f1 d2-f2", :ruined(:gone_out)),
    ("d1-f1 e1*", :ruined(:burnt_flat)),
    ("d1-f1 e1+ d2", :ruined(:burnt_flat)),
    ("d1-f1 e1* d2 f2", :already_rests),
    (unwinnable, :cannot_be_won),
  )
  expect light(Plan("", built(steps))) == :refused(reason)
}

test "a search gives up on a tangle, and says how far it got" {
  set_time_limit(300s)
  var design = built(tangle)
  design.move_left_foot(6)
  expect light(Plan("", design)) == :refused(:tangled(9))
}

test "a copy of each of the night's fires lights with its par" {
  set_time_limit(300s)
  fire = night_fires[each(0..night_fires.size)]
  expect lit("", design_of(fire)).par() == fire.par()
}

test "a plain grid agrees about par, when any one section of an early fire is set alight" {
  set_time_limit(300s)
  fire = night_fires[each(0..4)]
  var fires_lit = 0
  for section in fire.start.sections {
    var design = design_of(fire)
    design.set_stage(section.column, section.row, :blazing)
    match light(Plan("", design)) {
      :lit(mine) => {
        expect can_win_within(design.heap, design.kettle, mine.par())
        expect not can_win_within(design.heap, design.kettle, mine.par() - 1)
        fires_lit += 1
      }
      :refused(:already_rests) => expect design.kettle.fit(design.heap).is_rest()
      :refused(_) => expect not can_win_within(design.heap, design.kettle, 3)
    }
  }

  expect fires_lit > 0
}
