import ./levels { levels }

expect [4, 5, 6, 7, 50].map(pokes => stars_for(pokes, 4)) == [3, 2, 2, 1, 1]

test "the best win counts, and play goes on at the first gap" {
  var scores = Scores {}
  for pokes in [9, 2, 5] { scores.record("First Poke", pokes) }
  scores.record("Carry the Flame", 2)
  expect levels[..4].map(level => scores.stars(level)) == [2, 0, 3, 0]
  expect scores.first_unwon(levels) == 1
}
