// The builder's tool: which one it is, where it is among the squares, and using it on the draft.
import ./design { Span }
import ./draft
import ./hand { Spot }
import ./section { Column, Row, Stage, columns, is_filled, rows }

pub type Tool = log | remove | wood | blazing | fading
pub type Notice = taken(column: Int, row: Int) | no_log(column: Int, row: Int)

pub var tool = Tool.log
pub var notice: Notice? = none

// The square that the tool is on, and the column where it was put down, if it has been.
pub var column: Column = 0
pub var row: Row = 0
var start: Column? = none

pub live is_tool_down = @start is not none

pub live span = Span {
  row: @row,
  left: min(@column, @start else @column),
  right: max(@column, @start else @column),
}

task follow_draft {
  restart on draft.changes

  put_away()
}

// Gives up a log that has been begun, and any notice.
pub fn put_away() {
  @start = none
  @notice = none
}

pub fn pick(picked: Tool) {
  @tool = picked
  @start = none
}

// A press skips the rest of a drop, so that the tool works on what's drawn.
pub fn press(spot: Spot) {
  @start = none
  draft.skip_drop()
  if move_onto(spot) { @start = @column }
}

// Once the tool is down, only a log follows the pointer, and only along its row.
pub fn move_to(spot: Spot) {
  if not @is_tool_down {
    _ = move_onto(spot)
  } else if @tool == :log {
    @column = spot.square().0.clamp(0, columns - 1)
  }
}

// Returns false if the spot is outside the hearth.
fn move_onto(spot: Spot) -> Bool {
  (across, up) = spot.square()
  (some(onto_column), some(onto_row)) = (Column.of(across), Row.of(up)) else return false
  @column = onto_column
  @row = onto_row
  true
}

// A log that has been begun keeps to its row.
pub fn step(across: Int, up: Int) {
  if @is_tool_down and @tool != :log { return }
  @column = (@column + across).clamp(0, columns - 1)
  if not @is_tool_down { @row = (@row + up).clamp(0, rows - 1) }
}

// A log takes two presses, one at each end.
pub fn use_by_key(used: Tool) {
  if used == :log and @tool == :log and @is_tool_down { return release() }
  @tool = used
  @start = @column
  if used != :log { release() }
}

pub fn let_go() { @start = none }

pub fn release() {
  if not @is_tool_down { return }
  squares = @span
  @start = none
  match @tool {
    :log => lay(squares)
    :remove => remove()
    :wood => set_stage(:wood)
    :blazing => set_stage(:blazing)
    :fading => set_stage(:fading)
  }
}

fn lay(squares: Span) {
  draft.lay(squares) catch taken { @notice = :taken(taken.column, taken.row) }
}

fn remove() {
  if not draft.remove(@column, @row) { @notice = :no_log(@column, @row) }
}

fn set_stage(stage: Stage) {
  is_on_log = is_filled(draft.design.heap.sections, @column, @row)
  @notice = if is_on_log { none } else { :no_log(@column, @row) }
  draft.set_stage(@column, @row, stage)
}
