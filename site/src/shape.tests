import ./heap { heap_of }

test "one log and two that lie end to end have different shapes" {
  expect shape_of(heap_of("====")) != shape_of(heap_of("..== =="))
}

// The proof only says that a shape tells enough apart. Telling more apart would slow a search.
test "a shape ignores ash, and the order of the logs" {
  heap = heap_of("==.*")
  ash = Section { log: 9, column: 5, row: 0, stage: :ash }
  expect Heap.of(heap.sections + [ash]).map(shape_of) == shape_of(heap)
  expect shape_of(heap_of("== ...*")) == shape_of(heap)
}
