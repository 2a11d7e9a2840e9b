// A breadth-first search for the fewest pokes that make a rest.
import ./alike {
  alike_carries_over, alike_heaps_are_ruined_alike, alike_heaps_play_alike, alike_heaps_rest_alike,
  are_alike, leads_to,
}
import ./heap { Heap, Poke, Side, is_covered, played }
import ./kettle { Kettle, has_rest, is_ruined, ruin_is_final, ruin_of }
import ./piece { Piece }
import ./shape { is_shape_of, same_shape_is_alike, shape_of }

part proofs/search

// A search is `tangled` once it has met all the heaps that it may.
pub type Finding = route(List<Poke>) | no_route | tangled(ruled_out: Int) | unfinished

// A route wins, and none is shorter. `no_route` means that no run of pokes wins, however long.
pub spec fn is_true(finding: Finding, start: Heap, kettle: Kettle) -> Bool {
  match finding {
    :route(found) => wins(start, kettle, found)
      and every route: List<Poke> { route.size >= found.size or not wins(start, kettle, route) }
    :no_route => every route: List<Poke> { not wins(start, kettle, route) }
    :tangled(ruled_out) => takes_more_than(ruled_out, start, kettle)
    :unfinished => true
  }
}

// There's at least one poke, each is accepted, and the last leaves a rest.
pub spec fn wins(start: Heap, kettle: Kettle, route: [Poke]) -> Bool {
  route.size > 0 and played(start, route) is some(heap) and has_rest(heap.sections, kettle)
}

pub spec fn takes_more_than(pokes: Int, start: Heap, kettle: Kettle) -> Bool {
  every route: List<Poke> { route.size > pokes or not wins(start, kettle, route) }
}

data Lead { heap: Heap, route: List<Poke> }

// `met` is every lead that there has been. Those that are still to be tried are at its end.
pub type Search {
  pub readonly start: ProofOnly<Heap>,
  pub readonly kettle: Kettle,
  pub readonly most_heaps: Int?,
  leads: Deque<Lead>,
  seen: Set<Text>,
  met: ProofOnly<List<Lead>>,
}
  claim @leads.size <= @met.size and @leads.items() == @met[@met.size - @leads.size..]
  claim all_come_from(@met, @start)
  claim are_nearest_first(@met, @met.size - @leads.size)
  claim every i in 0..@met.size - @leads.size { is_tried(@met, @kettle, @met[i]) }
  claim every shape in @seen { has_shape(@met, shape) }
  claim if @most_heaps is some(most) { @seen.size <= max(most, 1) }
  claim every method {
    @start == old @start and @kettle == old @kettle and @most_heaps == old @most_heaps
  }

pub fn Search.new(heap: Heap, kettle: Kettle, most_heaps: Int? = none) -> Search {
  claim result.start == heap and result.kettle == kettle and result.most_heaps == most_heaps

  var leads = Deque<Lead>()
  leads.push_back(Lead { heap, route: [] })
  spec first = leads.items()
  shape = shape_of(heap)
  Search {
    start: proof_only(heap),
    kettle,
    most_heaps,
    leads,
    seen: Set.of([shape]),
    met: proof_only(first),
  }
}

pub fn Search.is_full(self) -> Bool { @most_heaps is some(most) and @seen.size >= most }

pub spec fn Search.heaps_tried(self) -> Int { @met.size - @leads.size }

// Goes on until it has a route, has run out of heaps, or is tangled.
pub fn Search.finish(edit self) -> Finding {
  claim is_true(result, @start, @kettle) and result != :unfinished
  claim if result is :tangled(_) { @is_full() }

  loop {
    finding = @try_next_lead()
    if finding != :unfinished { return finding }
  }
}

// Tries every poke on up to `heaps` more heaps.
pub fn Search.advance(edit self, heaps: Size) -> Finding {
  claim is_true(result, @start, @kettle)

  // It never gives up early.
  claim if result is :tangled(_) { @is_full() }
  claim if result == :unfinished { @heaps_tried() == old @heaps_tried() + heaps }

  for _ in 0..heaps {
    finding = @try_next_lead()
    if finding != :unfinished { return finding }
  }

  :unfinished
}

// Goes on until it has tried every route of up to this many pokes.
pub fn Search.try_all_within(edit self, pokes: Int) -> Finding {
  claim is_true(result, @start, @kettle)
  claim if result == :unfinished { takes_more_than(pokes, @start, @kettle) }
  claim if result is :tangled(ruled_out) { @is_full() and 0 <= ruled_out < pokes }

  while not (@leads.first() is some(lead) and lead.route.size >= pokes) {
    finding = @try_next_lead()
    if finding != :unfinished { return finding }
  }

  proof no_shorter_route_wins(@met, @start, @kettle, @heaps_tried())
  :unfinished
}

// A lead that wins stays where it is, so a search that has ended goes on giving the same answer.
fn Search.try_next_lead(edit self) -> Finding {
  claim is_true(result, @start, @kettle)
  claim if result == :unfinished { @heaps_tried() == old @heaps_tried() + 1 }
  claim if result is :tangled(ruled_out) {
    @is_full() and (old @leads).first()?.route.size == ruled_out
  }

  spec tried = @met.size - @leads.size
  lead = copy @leads.first() else {
    proof no_route_wins(@met, @start, @kettle)
    return :no_route
  }

  pokes = lead.heap.pokes()
  for done, poke in pokes {
    invariant @met.size - @leads.size == tried and @leads.size > 0 and @met[tried] == lead
    invariant every i in 0..done { is_followed(@met, @kettle, lead, pokes[i]) }

    if @is_full() {
      proof no_shorter_route_wins(@met, @start, @kettle, tried)
      return :tangled(lead.route.size)
    }

    heap = lead.heap.poked(poke)?.after else panic("a listed poke was refused")
    prove played(@start, lead.route + [poke]) == heap
    if @kettle.fit(heap).is_rest() {
      proof no_shorter_route_wins(@met, @start, @kettle, tried)
      return :route(lead.route + [poke])
    }

    spec before = @met
    if ruin_of(heap) is none { @meet(heap, lead, poke) }
    prove every i in 0..done { is_followed(@met, @kettle, lead, pokes[i]) } by {
      stays_followed(before, @met, @kettle, lead, pokes[i])
    }

    prove is_followed(@met, @kettle, lead, poke)
  }

  proof listed_pokes_are_enough(@met, @kettle, lead, pokes)
  @leads.pop_front()
  :unfinished
}

// Adds a lead, unless there has been one like it.
fn Search.meet(edit self, take heap: Heap, from: Lead, poke: Poke) {
  proved require @leads.size > 0 and @met[@met.size - @leads.size] == from
  proved require played(@start, from.route + [poke]) == heap and not @is_full()
  claim has_met(@met, heap, from.route.size + 1)
  claim grows(old @met, @met) and @met.size - @leads.size == old (@met.size - @leads.size)

  shape = shape_of(heap)
  if not @seen.add(shape) {
    proof shape_was_met(@met, shape, heap, from.route.size + 1)
    return
  }

  lead = Lead { heap, route: from.route + [poke] }
  spec before = @met
  spec tried = @met.size - @leads.size
  @met = proof_only(@met + [lead])
  @leads.push_back(lead)
  prove every i in 0..tried { is_tried(@met, @kettle, @met[i]) } by {
    stays_tried(before, @met, @kettle, before[i])
  }
}
