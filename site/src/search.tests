import ./heap { heap_of }

test "a search goes on from where it stopped, and finds the shortest route" {
  var search = Search(heap_of("=.....= =.*.==="), Kettle { left: 0, right: 4 })
  expect search.advance(1) == :unfinished
  expect search.advance(100) == :route([
    Poke { column: 6, row: 1, toward: :left },
    Poke { column: 5, row: 1, toward: :left },
  ])
}

test "a search that runs out of heaps says that there's no route" {
  var search = Search(heap_of("== ==......*"), Kettle { left: 0, right: 2 })
  expect search.advance(5000) == :no_route
}

test "a search that has found a route gives the same one if it's asked again" {
  var search = Search(heap_of("=.....= =.*.==="), Kettle { left: 0, right: 4 })
  found = search.advance(100)
  expect found is :route(_) and search.advance(100) == found
}

// This heap has four pokes, so five heaps are within one poke of it.
test "a search gives up just as it meets its last heap, and says what it has ruled out" {
  (most, ruled_out) = each((1, 0), (4, 0), (5, 1), (6, 1))
  var search = Search(heap_of("=== .==.....*"), Kettle { left: 0, right: 2 }, most_heaps: most)
  expect search.advance(100) == :tangled(ruled_out) and search.seen.size == most
}
