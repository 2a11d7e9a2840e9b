// The state of play, and all that a player can do to it.
import extra/undo
import ./attempt { Attempt }
import ./hand { Hand, Spot }
import ./heap { Side }
import ./levels { levels }

pub type Notice = blocked | nothing_chosen

pub var level_index = 0
pub live level = levels[@level_index]

pub var attempt = Attempt(levels[0])
pub live heap = @attempt.heap
pub live outcome = @attempt.outcome()
pub live is_open = @outcome == :undecided

pub var hand = Hand()
pub var notice: Notice? = none

var history = undo.History<Attempt>.new()
pub live can_undo = @history.can_undo()

pub fn poke_chosen(side: Side) {
  if not @is_open { return }
  piece = @hand.piece(@heap) else {
    @notice = :nothing_chosen
    return
  }

  before = copy @attempt
  turn = @attempt.poke(before.heap.poke_for(piece, side)) else {
    @notice = :blocked
    return
  }

  @history.record(before)
  @hand.follow(turn.after, piece)
  @notice = none
}

pub fn take_back() {
  if @history.undo(edit @attempt) { drop_everything() }
}

pub fn start_over() {
  @attempt = Attempt(@level)
  @history.clear()
  drop_everything()
}

// Forgets whatever was about the heap that has just been replaced.
fn drop_everything() {
  @hand = Hand()
  @notice = none
}

pub fn press(spot: Spot) { @hand.press(@heap, spot) }
pub fn move_to(spot: Spot) { @hand.move_to(@heap, spot) }
pub fn let_go() { @hand.let_go() }

pub fn release() {
  if @hand.release(@heap) is some(side) { poke_chosen(side) }
}
