// A breadth-first search for the fewest pokes that make a rest. It runs a little at a time, so
// that the page can keep drawing.
import ./heap { Heap, Poke }
import ./kettle { Kettle, ruin_of }

pub type Finding = route(List<Poke>) | no_route | unfinished

data Lead { heap: Heap, route: List<Poke> }

pub type Search { kettle: Kettle, leads: Deque<Lead>, seen: Set<Text> }

pub fn Search.new(heap: Heap, kettle: Kettle) -> Search {
  var leads = Deque<Lead>()
  leads.push_back(Lead { heap, route: [] })
  Search { kettle, leads, seen: Set.of([shape_of(heap)]) }
}

// Tries every poke on up to `heaps` more heaps.
pub fn Search.advance(edit self, heaps: Int) -> Finding {
  for _ in 0..heaps {
    lead = @leads.pop_front() else return :no_route
    for poke in lead.heap.pokes() {
      heap = lead.heap.poked(poke)?.after else panic("a listed poke was refused")
      if @kettle.fit(heap).is_rest() { return :route(lead.route + [poke]) }
      if ruin_of(heap) is none and @seen.add(shape_of(heap)) {
        @leads.push_back(Lead { heap, route: lead.route + [poke] })
      }
    }
  }

  :unfinished
}
