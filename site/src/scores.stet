// The fewest pokes in which each level has been won.
import json { Json }
import ./attempt { Attempt }
import ./kettle { has_rest }
import ./level { Level }

pub const most_stars = 3

// A win within this many pokes of par still earns two stars.
pub const near_par = 2

pub fn stars_for(pokes: Int, par: Int) -> Int {
  claim 1 <= result <= 3
  claim (result == 3) == (pokes <= par)
  claim (result == 1) == (pokes - par > 2)

  if pokes <= par { most_stars } else if pokes <= par + near_par { 2 } else { 1 }
}

// Scores are kept by a level's name, so that levels can be added or put in another order.
pub type Scores { pub readonly best: Map<Text, Int> = Map() }
pub Scores is Json

pub fn Scores.new() -> Scores {
  claim result.best.size == 0

  Scores {}
}

// Only a win changes anything, and only the score of the fire that was won.
pub fn Scores.record(edit self, attempt: Attempt) {
  spec fire = attempt.level.name
  spec taken = attempt.pokes.size
  claim if has_rest(attempt.heap.sections, attempt.level.kettle) {
    @best.get(fire) == min(taken, old @best.get(fire) else taken)
  } else {
    identical(self, old self)
  }

  claim every other: Text { other == fire or @best.get(other) == (old @best).get(other) }

  // Playing again never loses a score, or makes one worse.
  claim every other, before in old @best { @best.get(other) is some(after) and after <= before }

  if attempt.outcome() != :won { return }
  (name, pokes) = (attempt.level.name, attempt.pokes.size)
  @best[name] = min(pokes, @best.get(name) else pokes)
}

pub fn Scores.stars(self, level: Level) -> Int {
  claim if @best.get(level.name) is some(best) {
    result
      == if best <= level.route.size { 3 } else if best <= level.route.size + 2 { 2 } else { 1 }
  } else {
    result == 0
  }

  @best.get(level.name).map(pokes => stars_for(pokes, level.par())) else 0
}

// Where someone who comes back should carry on.
pub fn Scores.first_unwon(self, levels: [Level]) -> Int? {
  claim if result is some(index) {
    0 <= index < levels.size and not @best.has(levels[index].name)
  }

  claim every i in 0..(result else levels.size) { @best.has(levels[i].name) }

  levels.find_where(level => not @best.has(level.name))
}
