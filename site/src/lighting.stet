// Turns a plan into a fire that can be played, by finding its par.
import ./fire { Fire, most_heaps_for_mine }
import ./heap { Poke }
import ./kettle { Ruin, has_burnt_flat, has_gone_out, has_rest, ruin_of }
import ./plan { Plan }
import ./search { Search, is_true, takes_more_than }

pub type Refusal = ruined(Ruin) | already_rests | cannot_be_won | tangled(ruled_out: Int)
pub type Lighting = lit(Fire) | refused(Refusal)

pub fn light(plan: Plan) -> Lighting {
  spec heap = plan.design.heap
  spec kettle = plan.design.kettle

  // A fire that's lit is the plan's, and can be won at its par and in no fewer.
  claim if result is :lit(fire) {
    fire.name == plan.name
      and fire.code == plan.code
      and fire.start == heap
      and fire.kettle == kettle
      and is_true(:route(fire.route), heap, kettle)
  }

  // Each reason is true, and the plainest is the one that's given.
  claim (result == :refused(:ruined(:gone_out))) == has_gone_out(heap.sections)
  claim (result == :refused(:ruined(:burnt_flat)))
    == (has_burnt_flat(heap.sections) and not has_gone_out(heap.sections))
  claim (result == :refused(:already_rests)) == has_rest(heap.sections, kettle)
  claim if result == :refused(:cannot_be_won) { is_true(:no_route, heap, kettle) }
  claim if result is :refused(:tangled(ruled_out)) { takes_more_than(ruled_out, heap, kettle) }

  design = plan.design
  if ruin_of(design.heap) is some(ruin) { return :refused(:ruined(ruin)) }
  if design.kettle.fit(design.heap).is_rest() { return :refused(:already_rests) }
  var search = Search(design.heap, design.kettle, most_heaps: most_heaps_for_mine)
  match search.finish() {
    :route(route) => :lit(fire_of(plan, route))
    :no_route => :refused(:cannot_be_won)
    :tangled(ruled_out) => :refused(:tangled(ruled_out))
    :unfinished => never
  }
}

pub fn fire_of(plan: Plan, route: [Poke]) -> Fire {
  Fire {
    name: plan.name,
    advice: "This is one of your own fires. Its stars are kept apart from the night's.",
    kettle: plan.design.kettle,
    start: plan.design.heap,
    route,
    code: plan.code,
  }
}

pub fn refusal_text(refusal: Refusal) -> Text {
  match refusal {
    :ruined(:gone_out) => "It has no ember."
    :ruined(:burnt_flat) => "It has too little wood off the ground."
    :already_rests => "The kettle can already rest on it."
    :cannot_be_won => "It can't be won by any run of pokes."
    :tangled(ruled_out) =>
      "It's too tangled. There's no win in {ruled_out.with_noun("poke", "pokes")} or fewer."
  }
}
