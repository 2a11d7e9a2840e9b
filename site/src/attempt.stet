// One try at a fire.
import ./fire { Fire }
import ./heap { Heap, Poke, Turn, played }
import ./kettle { Ruin, has_burnt_flat, has_gone_out, has_rest, is_ruined, ruin_of }
import ./name { Name }

pub type Outcome = undecided | won | lost(Ruin)

pub type Attempt {
  pub readonly fire: Fire,
  pub readonly heap: Heap,
  pub readonly pokes: List<Poke>,
}
  // The heap is always just what the counted pokes make of the first one, even after an Undo.
  claim played(@fire.start, @pokes) == @heap
  // Nothing moves the kettle, or changes which fire this is a try at.
  claim every method { @fire == old @fire }

pub fn Attempt.new(fire: Fire) -> Attempt {
  claim result.fire == fire and result.heap == fire.start and result.pokes.is_empty()

  Attempt { fire, heap: fire.start, pokes: [] }
}

pub fn Attempt.outcome(self) -> Outcome {
  claim (result == :won) == has_rest(@heap.sections, @fire.kettle)

  // A fire that has both gone out and burnt flat is said to have gone out.
  claim (result == :lost(:gone_out)) == has_gone_out(@heap.sections)
  claim (result == :lost(:burnt_flat))
    == (has_burnt_flat(@heap.sections) and not has_gone_out(@heap.sections))

  if @fire.kettle.fit(@heap).is_rest() { return :won }
  if ruin_of(@heap) is some(ruin) { :lost(ruin) } else { :undecided }
}

// A poke that's refused costs nothing, and the fire waits.
pub fn Attempt.poke(edit self, poke: Poke) -> Turn? {
  claim result == if old @outcome() == :undecided { old @heap.poked(poke) } else { none }
  claim if result is some(turn) {
    @heap == turn.after and @pokes == old @pokes + [poke]
  } else {
    identical(self, old self)
  }

  if @outcome() != :undecided { return none }
  turn = try @heap.poked(poke)
  @heap = turn.after
  @pokes.push(poke)
  turn
}

// The attempt as it was before its last `count` pokes.
pub fn Attempt.undone(self, count: Int) -> Attempt {
  require 0 <= count <= @pokes.size
  claim result.fire == @fire and result.pokes == @pokes[..@pokes.size - count]

  pokes = @pokes[..@pokes.size - count]
  var heap = @fire.start
  for made, poke in pokes {
    invariant played(@fire.start, pokes[..made]) == heap

    turn = heap.poked(poke) else panic("a counted poke was refused")
    heap = turn.after
  }

  Attempt { fire: @fire, heap, pokes }
}

pub fn Attempt.renamed(self, name: Name) -> Attempt {
  claim result.fire == Fire { ..@fire, name } and result.pokes == @pokes

  Attempt { ..self, fire: Fire { ..@fire, name } }
}

pub fn Attempt.is_half_played(self) -> Bool { not @pokes.is_empty() and @outcome() == :undecided }

// Makes the saved pokes again. The fire starts afresh if one is refused, or if they end it.
pub fn Attempt.resumed(fire: Fire, pokes: [Poke]) -> Attempt {
  claim result.fire == fire
  claim if every made in 0..=pokes.size { leaves_undecided(fire, pokes[..made]) } {
    result.pokes == pokes
  } else {
    result.pokes.is_empty()
  }

  var attempt = Attempt(fire)
  for made, poke in pokes {
    invariant attempt.pokes == pokes[..made]
    invariant every earlier in 0..made { leaves_undecided(fire, pokes[..earlier]) }

    if attempt.poke(poke) is none {
      prove not (leaves_undecided(fire, pokes[..made])
        and leaves_undecided(fire, pokes[..made + 1]))
      return Attempt(fire)
    }
  }

  if attempt.is_half_played() { attempt } else { Attempt(fire) }
}

// Each of these pokes has room, and the fire is then neither won nor lost.
spec fn leaves_undecided(fire: Fire, pokes: [Poke]) -> Bool {
  played(fire.start, pokes) is some(heap)
    and not has_rest(heap.sections, fire.kettle)
    and not is_ruined(heap.sections)
}
