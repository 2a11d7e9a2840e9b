import ./attempt { attempt_after }
import ./design { built, supper }
import ./lighting { design_of, lit }
import ./night { night_fires }

expect [4, 5, 6, 7, 50].map(pokes => stars_for(pokes, 4)) == [3, 2, 2, 1, 1]

test "the best win counts, and play goes on at the first gap" {
  var scores = Scores()
  for (route, stars) in [("f3< f1< e3>", 2), ("b2> f1<", 3), ("f3< f1< e3>", 3)] {
    scores.record(attempt_after(night_fires[2], route))
    expect scores.stars(night_fires[2]) == stars
  }

  scores.record(attempt_after(night_fires[0], "g3<"))
  expect night_fires[..4].map(fire => scores.stars(fire)) == [3, 0, 3, 0]
  expect scores.first_unwon(night_fires) == 1
}

test "a fire that's untouched, half played or lost gets no score" {
  var scores = Scores()
  scores.record(attempt_after(night_fires[1], each("", "b1<", "b1< b2>")))
  expect scores.best.is_empty()
}

test "a saved score that beats par earns nothing, leaves its fire unwon, and gives way to a win" {
  fire = each(night_fires[2], lit("Tea", design_of(night_fires[2])))
  saved = `{"best":{"First Poke":1,"` + fire.id() + `":` + each("1", "0", "-4") + "}}"
  var scores = Scores.read(saved) else panic("the scores weren't found")
  expect scores.stars(fire) == 0 and scores.first_unwon([night_fires[0], fire]) == 1
  scores.record(attempt_after(fire, "f3< f1< e3>"))
  expect scores.stars(fire) == 2 and scores.stars(night_fires[0]) == 3
}

test "scores read back as they were saved, even one for a fire that this page hasn't got" {
  saved = `{"best":{"First Light":6,"Bonfire":2,"First Poke":40}}`
  expect Scores.read(saved).map(scores => json.encode(scores)) == saved
}

test "any text in place of one score leaves those on either side of it" (damage: Text) {
  saved = `{"best":{"First Poke":1,"Ashes to Ashes":` + damage + `,"First Light":7}}`
  scores = Scores.read(saved) else panic("the scores weren't found")
  expect scores.best.get("First Poke") == 1 and scores.best.get("First Light") == 7
}

test "a fire of your own shares no score with another of its name, or with the one that it copies" {
  fires = [
    lit("First Poke", design_of(night_fires[0])),
    lit("First Poke", built(supper)),
    night_fires[0],
  ]
  var scores = Scores()
  scores.record(attempt_after(fires[0], "g3<"))
  expect fires.map(fire => scores.stars(fire)) == [3, 0, 0] and scores.first_unwon(night_fires) == 0
}
