// The draft, and all that a builder can do to it.
import storage
import unicode
import extra/undo
import widgets/dialog
import ./collection
import ./design { Design, Span }
import ./game
import ./hand { Spot }
import ./lighting { Refusal }
import ./name { Name }
import ./plan { Plan, code_of, read_code }
import ./playback { Playback }
import ./replacement { Obstacle, Replacement }
import ./section { Column, Row, Section, Stage, columns, is_filled, rows }
import ./upkeep

pub type Tool = log | remove | wood | blazing | fading
pub type Notice = taken(column: Int, row: Int) | no_log(column: Int, row: Int)
pub type Verdict = checking | not_lit(Refusal) | not_replaced(Obstacle)

pub var is_open = false

live saved_code = storage.slot("draft", "", on.outside_change: take_draft_from_other_tab())
live saved_name = storage.slot("draft name", "", on.outside_change: call_off())

// A name that was saved with too many code points counts as blank.
pub live name: Name = Name.of(@saved_name.value) else ""

// This isn't read from the code after each change, so that each log keeps its bark.
pub var design = saved_design()
var history = undo.History<Design>.new(max_steps: 1 << 56)
pub live can_undo = @history.can_undo()
pub var playback = Playback.idle()
pub var notice: Notice? = none

// What came of the last check, if the draft didn't pass it or replaced nothing.
var setback: Verdict? = none
pub live verdict: Verdict? = if light_it.running or replace_it.running { :checking } else { @setback }
pub live can_replace = game.fire.is_mine() and not game.is_gone

// The square that the tool is on, and the column where it was put down, if it has been.
pub var tool = Tool.log
pub var column: Column = 0
pub var row: Row = 0
var start: Column? = none

pub live is_tool_down = @start is not none

pub live span = Span {
  row: @row,
  left: min(@column, @start else @column),
  right: max(@column, @start else @column),
}

tested claim @design.heap.sections.is_empty() or code_of(@design) == @saved_code.value

// Nobody waits for, or is asked about, the replacing of a fire that they no longer have.
tested claim if replace_it.running or ask_to_replace.running {
  game.fire.is_mine() and not game.is_gone
}

fn saved_design() -> Design { read_code(@saved_code.value) else Design.empty() }

pub fn open() {
  game.let_go()
  @is_open = true
}

pub fn close() {
  @is_open = false
  drop_everything()
}

// Forgets whatever was about the draft as it stood.
fn drop_everything() {
  @playback = Playback.idle()
  @notice = none
  @start = none
  call_off()
}

// Ends any wait or question, and takes the verdict away.
fn call_off() {
  light_it.stop()
  replace_it.stop()
  ask_to_replace.stop()
  @setback = none
}

pub action light_it() {
  skip if running

  replace_it.stop()
  @setback = none
  match await collection.check(Plan(@name, @design)) {
    :refused(why) => @setback = :not_lit(why)
    :lit(fire) => {
      upkeep.add_and_open(fire)
      close()
    }
  }
}

pub action replace_it() {
  skip if running

  light_it.stop()
  @setback = none
  former = copy game.fire
  plan = Plan(@name, @design)
  new_name = if unicode.trim(@name).is_empty() { none } else { some(plan.name) }
  match await collection.check(plan) {
    :refused(why) => @setback = :not_lit(why)
    :lit(draft) => ask_to_replace(Replacement { former, draft, name: new_name })
  }
}

action ask_to_replace(replacement: Replacement) {
  restart if running

  {
    if not replacement.is_renaming() {
      _ = collection.successor(replacement)  // There's no use in asking if it can't be done.
      question = "Replace “{replacement.former.name}”?"
      detail = "The old version will go, with its score and its pokes."
      is_sure =
        await dialog.confirm(question, detail: detail, accept: "Replace", is_destructive: true)
      if not is_sure { return }
    }

    upkeep.replace_fire(replacement)
    close()
  } catch why {
    @setback = :not_replaced(why)
  }
}

// The button goes with its fire, and the dialog would then drop its question without saying why.
task stop_replacing_gone_fire {
  run while (replace_it.running or ask_to_replace.running) and not @can_replace

  call_off()
  @setback = :not_replaced(:gone)
}

// Undo mustn't erase the other tab's work.
fn take_draft_from_other_tab() {
  @design = saved_design()
  @history.clear()
  drop_everything()
}

// `loose` is where the sections were before the heap dropped.
fn change_to(take changed: Design, loose: [Section] = []) {
  if code_of(changed) == code_of(@design) { return }
  @history.record(@design)
  @design = changed
  save_draft()
  @playback = Playback.dropping(loose, @design.heap.sections)
}

pub fn save_draft() {
  @saved_code.set(code_of(@design))
  drop_everything()
}

pub fn take_back() {
  if @history.undo(edit @design) { save_draft() }
}

pub fn set_name(new_name: Name) {
  @saved_name.set(new_name)
  call_off()
}

pub fn clear() {
  var changed = @design
  changed.clear()
  change_to(changed)
}

pub fn copy_fire() {
  change_to(Design.of(game.fire.start, game.fire.kettle) else panic("a fire can't be copied"))
}

pub fn move_left_foot(to: Column) {
  var changed = @design
  changed.move_left_foot(to)
  change_to(changed)
}

pub fn move_right_foot(to: Column) {
  var changed = @design
  changed.move_right_foot(to)
  change_to(changed)
}

pub fn pick(picked: Tool) {
  @tool = picked
  @start = none
}

// A press skips the rest of a drop, so that the tool works on what's drawn.
pub fn press(spot: Spot) {
  @start = none
  @playback = Playback.idle()
  if move_onto(spot) { @start = @column }
}

// Once the tool is down, only a log follows the pointer, and only along its row.
pub fn move_to(spot: Spot) {
  if not @is_tool_down {
    _ = move_onto(spot)
  } else if @tool == :log {
    @column = spot.square().0.clamp(0, columns - 1)
  }
}

// Returns false if the spot is outside the hearth.
fn move_onto(spot: Spot) -> Bool {
  (across, up) = spot.square()
  (some(onto_column), some(onto_row)) = (Column.of(across), Row.of(up)) else return false
  @column = onto_column
  @row = onto_row
  true
}

// A log that has been begun keeps to its row.
pub fn step(across: Int, up: Int) {
  if @is_tool_down and @tool != :log { return }
  @column = (@column + across).clamp(0, columns - 1)
  if not @is_tool_down { @row = (@row + up).clamp(0, rows - 1) }
}

// A log takes two presses, one at each end.
pub fn use_by_key(used: Tool) {
  if used == :log and @tool == :log and @is_tool_down { return release() }
  @tool = used
  @start = @column
  if used != :log { release() }
}

pub fn let_go() { @start = none }

pub fn release() {
  if not @is_tool_down { return }
  squares = @span
  @start = none
  match @tool {
    :log => lay(squares)
    :remove => remove()
    :wood => set_stage(:wood)
    :blazing => set_stage(:blazing)
    :fading => set_stage(:fading)
  }
}

fn lay(squares: Span) {
  var changed = @design
  loose = changed.lay(squares) catch taken {
    @notice = :taken(taken.column, taken.row)
    return
  }

  change_to(changed, loose: loose)
}

fn remove() {
  var changed = @design
  if changed.remove(@column, @row) is some(loose) {
    change_to(changed, loose: loose)
  } else {
    @notice = :no_log(@column, @row)
  }
}

fn set_stage(stage: Stage) {
  @notice = if is_filled(@design.heap.sections, @column, @row) {
    none
  } else {
    :no_log(@column, @row)
  }

  var changed = @design
  changed.set_stage(@column, @row, stage)
  change_to(changed)
}

pub fn play_on(seconds: F64) {
  if @playback.motion() is not none { @playback.advance(seconds) }
}
