// The fewest pokes in which each fire has been won.
import json { Json }
import ./attempt { Attempt }
import ./fire { Fire }
import ./kettle { has_rest }

pub const most_stars = 3

// A win within this many pokes of par still earns two stars.
pub const near_par = 2

pub fn stars_for(pokes: Int, par: Int) -> Int {
  claim 1 <= result <= 3
  claim (result == 3) == (pokes <= par)
  claim (result == 1) == (pokes - par > 2)

  if pokes <= par { most_stars } else if pokes <= par + near_par { 2 } else { 1 }
}

// Scores are kept by a fire's id, so that fires can be added or put in another order.
pub type Scores { pub readonly best: Map<Text, Int> = Map() }
pub Scores is Json { is_saved = true }

pub fn Scores.new() -> Scores {
  claim result.best.size == 0

  Scores {}
}

// Nobody can beat par, so a saved score that does counts as none.
fn Scores.best_for(self, fire: Fire) -> Int? {
  claim result == if has_score(self, fire) { @best.get(fire.id()) } else { none }

  pokes = try @best.get(fire.id())
  if pokes < fire.par() { none } else { pokes }
}

spec fn has_score(scores: Scores, fire: Fire) -> Bool {
  scores.best.get(fire.id()) is some(pokes) and pokes >= fire.route.size
}

// Keeps every whole number in the saved text. Returns none if that has no list of scores at all.
pub fn Scores.read(text: Str) -> Scores? {
  json.try_decode<Scores>(text) else Scores { best: try salvage(text) }
}

// The whole numbers among scores that have been damaged.
fn salvage(text: Str) -> Map<Text, Int>? {
  var saved = Map<Text, Int>()
  if json.parse_object(text) is some(whole) {
    add_whole_numbers(edit saved, try whole.at("best").as_object())
  } else {
    // One bad entry can stop the text from being JSON, so each is read by itself.
    for entry in (try text.strip_prefix(`{"best":{`)).split(',') {
      alone = json.parse_object("\{{entry.cut('}').0}}") else continue
      add_whole_numbers(edit saved, try alone.root().as_object())
    }
  }

  saved
}

fn add_whole_numbers(edit numbers: Map<Text, Int>, entries: json.Members) {
  for entry in entries {
    number = entry.value.decimal(Int.min_value(), Int.max_value(), 0) catch _ { continue }
    numbers[entry.name] = number
  }
}

// Only a win changes anything, and only the score of the fire that was won.
pub fn Scores.record(edit self, attempt: Attempt) {
  spec id = attempt.fire.id()
  spec taken = attempt.pokes.size
  spec had_score = has_score(old self, attempt.fire)
  claim if has_rest(attempt.heap.sections, attempt.fire.kettle) {
    @best.get(id) == if had_score { min(taken, old @best.get(id) else taken) } else { taken }
  } else {
    identical(self, old self)
  }

  claim every other: Text { other == id or @best.get(other) == (old @best).get(other) }

  // Playing again never loses a score, or makes one worse.
  claim every other, before in old @best {
    @best.get(other) is some(after) and (after <= before or (other == id and not had_score))
  }

  if attempt.outcome() != :won { return }
  (fire, pokes) = (attempt.fire, attempt.pokes.size)
  @best[fire.id()] = min(pokes, @best_for(fire) else pokes)
}

pub fn Scores.forget(edit self, fire: Fire) {
  claim not @best.has(fire.id())
  claim every other: Text {
    other == fire.id() or @best.get(other) == (old @best).get(other)
  }

  @best.swap_remove(fire.id())
}

pub fn Scores.stars(self, fire: Fire) -> Int {
  claim if @best.get(fire.id()) is some(best) and best >= fire.route.size {
    result == if best <= fire.route.size { 3 } else if best <= fire.route.size + 2 { 2 } else { 1 }
  } else {
    result == 0
  }

  stars_for(@best_for(fire) else return 0, fire.par())
}

// Where someone who comes back should carry on.
pub fn Scores.first_unwon(self, fires: [Fire]) -> Int? {
  claim if result is some(index) {
    0 <= index < fires.size and not has_score(self, fires[index])
  }

  claim every i in 0..(result else fires.size) { has_score(self, fires[i]) }

  fires.find_where(fire => @best_for(fire) is none)
}
