// The fewest pokes in which each level has been won.
import json { Json }
import ./level { Level }

pub const most_stars = 3

// A win within this many pokes of par still earns two stars.
pub const near_par = 2

pub fn stars_for(pokes: Int, par: Int) -> Int {
  if pokes <= par { most_stars } else if pokes <= par + near_par { 2 } else { 1 }
}

// Scores are kept by a level's name, so that levels can be added or put in another order.
pub data Scores { best: Map<Text, Int> = Map() }
Scores is Json

pub fn Scores.record(edit self, name: Str, pokes: Int) {
  claim @best.get(name) == min(pokes, old @best.get(name) else pokes)

  // Playing again never loses a score, or makes one worse.
  claim every other, before in old @best { @best.get(other) is some(after) and after <= before }

  @best[name] = min(pokes, @best.get(name) else pokes)
}

pub fn Scores.stars(self, level: Level) -> Int {
  @best.get(level.name).map(pokes => stars_for(pokes, level.par())) else 0
}

// Where someone who comes back should carry on.
pub fn Scores.first_unwon(self, levels: [Level]) -> Int? {
  levels.find_where(level => not @best.has(level.name))
}
