// Why a search misses nothing: any heap that pokes can reach is ruined, or is like a lead that
// was reached in no more pokes.
part of search

spec fn all_come_from(met: [Lead], start: Heap) -> Bool {
  has_met(met, start, 0) and every lead in met { played(start, lead.route) == lead.heap }
}

// No lead is nearer than an earlier one, or more than a poke further than the next to be tried.
spec fn are_nearest_first(met: [Lead], tried: Int) -> Bool {
  every later in 0..met.size {
    every earlier in 0..later {
      met[earlier].route.size <= met[later].route.size
        and (earlier < tried or met[later].route.size <= met[earlier].route.size + 1)
    }
  }
}

spec fn has_shape(met: [Lead], shape: [u8]) -> Bool {
  any lead in met { is_shape_of(shape, lead.heap.sections) }
}

spec fn has_met(met: [Lead], heap: Heap, pokes: Int) -> Bool {
  any lead in met {
    lead.route.size <= pokes and are_alike(heap.sections, lead.heap.sections)
  }
}

// This heap is no win, and any win that it leads to will be found without it.
spec fn is_dealt_with(met: [Lead], kettle: Kettle, heap: Heap, pokes: Int) -> Bool {
  opaque
  not has_rest(heap.sections, kettle) and (is_ruined(heap.sections) or has_met(met, heap, pokes))
}

spec fn is_followed(met: [Lead], kettle: Kettle, lead: Lead, poke: Poke) -> Bool {
  opaque
  if lead.heap.poked(poke) is some(turn) {
    is_dealt_with(met, kettle, turn.after, lead.route.size + 1)
  }
}

// Every poke has been followed, from this lead and so from every heap like it.
spec fn is_tried(met: [Lead], kettle: Kettle, lead: Lead) -> Bool {
  opaque
  every heap: Heap {
    every poke: Poke {
      if are_alike(heap.sections, lead.heap.sections) and heap.poked(poke) is some(turn) {
        is_dealt_with(met, kettle, turn.after, lead.route.size + 1)
      }
    }
  }
}

spec fn grows(before: [Lead], after: [Lead]) -> Bool {
  before.size <= after.size and every i, lead in before { after[i] == lead }
}

proof fn stays_dealt_with(before: [Lead], after: [Lead], kettle: Kettle, pokes: Int) {
  require grows(before, after)
  claim every heap: Heap {
    if is_dealt_with(before, kettle, heap, pokes) { is_dealt_with(after, kettle, heap, pokes) }
  }
}

proof fn stays_followed(before: [Lead], after: [Lead], kettle: Kettle, lead: Lead, poke: Poke) {
  require grows(before, after), is_followed(before, kettle, lead, poke)
  claim is_followed(after, kettle, lead, poke)

  stays_dealt_with(before, after, kettle, lead.route.size + 1)
}

proof fn stays_tried(before: [Lead], after: [Lead], kettle: Kettle, lead: Lead) {
  require grows(before, after), is_tried(before, kettle, lead)
  claim is_tried(after, kettle, lead)

  stays_dealt_with(before, after, kettle, lead.route.size + 1)
}

proof fn shape_was_met(met: [Lead], shape: [u8], heap: Heap, pokes: Int) {
  require is_shape_of(shape, heap.sections), has_shape(met, shape)
  require every lead in met { lead.route.size <= pokes }
  claim has_met(met, heap, pokes)

  // This is where the search relies on a shape leaving nothing out.
  prove every lead in met {
    if is_shape_of(shape, lead.heap.sections) { are_alike(heap.sections, lead.heap.sections) }
  } by {
    same_shape_is_alike(shape, heap, lead.heap)
  }
}

proof fn alike_is_dealt_with(met: [Lead], kettle: Kettle, heap: Heap, like: Heap, pokes: Int) {
  require are_alike(heap.sections, like.sections), is_dealt_with(met, kettle, like, pokes)
  claim is_dealt_with(met, kettle, heap, pokes)

  if has_rest(heap.sections, kettle) {
    alike_heaps_rest_alike(heap.sections, like.sections, kettle)
  }

  // Either both are ruined, or both are like one lead.
  if is_ruined(like.sections) { alike_heaps_are_ruined_alike(heap.sections, like.sections) }
  prove every lead in met {
    if are_alike(like.sections, lead.heap.sections) { are_alike(heap.sections, lead.heap.sections) }
  } by {
    alike_carries_over(heap.sections, like.sections, lead.heap.sections)
  }
}

proof fn listed_pokes_are_enough(met: [Lead], kettle: Kettle, lead: Lead, listed: [Poke]) {
  require every piece: Piece {
    every side: Side { is_covered(lead.heap.sections, listed, piece, side) }
  }

  require every poke in listed {
    lead.heap.poked(poke) is not none and is_followed(met, kettle, lead, poke)
  }

  claim is_tried(met, kettle, lead)

  pokes = lead.route.size + 1
  prove every heap: Heap {
    every poke: Poke {
      if are_alike(heap.sections, lead.heap.sections) and heap.poked(poke) is some(turn) {
        is_dealt_with(met, kettle, turn.after, pokes)
      }
    }
  } by {
    if heap.poked(poke) is some(turn) {
      alike_heaps_play_alike(heap, poke, turn, lead.heap, listed)
      prove every other in listed {
        if leads_to(lead.heap, other, turn.after) { is_dealt_with(met, kettle, turn.after, pokes) }
      } by {
        if lead.heap.poked(other) is some(same) {
          alike_is_dealt_with(met, kettle, turn.after, same.after, pokes)
        }
      }
    }
  }
}

proof fn route_is_dealt_with(met: [Lead], start: Heap, kettle: Kettle, route: [Poke]) {
  require has_met(met, start, 0)
  require every lead in met { lead.route.size >= route.size or is_tried(met, kettle, lead) }
  claim if route.size > 0 and played(start, route) is some(heap) {
    is_dealt_with(met, kettle, heap, route.size)
  }

  if route.last() is some(last) {
    route_is_dealt_with(met, start, kettle, route[..route.size - 1])
    if played(start, route[..route.size - 1]) is some(before) and before.poked(last) is some(turn) {
      if is_ruined(before.sections) {
        ruin_is_final(before, kettle, last)
      } else {
        prove has_met(met, before, route.size - 1)
        prove every lead in met {
          if lead.route.size < route.size and are_alike(before.sections, lead.heap.sections) {
            is_dealt_with(met, kettle, turn.after, route.size)
          }
        }
      }
    }
  }
}

proof fn no_route_wins(met: [Lead], start: Heap, kettle: Kettle) {
  require has_met(met, start, 0), every lead in met { is_tried(met, kettle, lead) }
  claim every route: List<Poke> { not wins(start, kettle, route) } by {
    route_is_dealt_with(met, start, kettle, route)
  }
}

proof fn no_shorter_route_wins(met: [Lead], start: Heap, kettle: Kettle, tried: Int) {
  require has_met(met, start, 0), 0 <= tried < met.size, are_nearest_first(met, tried)
  require every i in 0..tried { is_tried(met, kettle, met[i]) }
  claim every route: List<Poke> {
    if route.size <= met[tried].route.size { not wins(start, kettle, route) }
  } by {
    route_is_dealt_with(met, start, kettle, route)
  }
}
