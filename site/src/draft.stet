// The one draft that every tab shares: its design, its name and its Undo.
import storage
import extra/undo
import ./design { Design, Span }
import ./fire { Fire }
import ./name { Name }
import ./plan { code_of, read_code }
import ./playback { Playback }
import ./section { Column, Section, Stage }

live saved_code = storage.slot("draft", "", on.outside_change: take_from_other_tab())
live saved_name = storage.slot("draft name", "", on.outside_change: @namings += 1)

// A name that was saved with too many code points counts as blank.
pub live name: Name = Name.of(@saved_name.value) else ""

// This isn't read from the code after each change, so that each log keeps its bark.
pub var design = saved_design()
var history = undo.History<Design>.new(max_steps: 1 << 56)
pub live can_undo = @history.can_undo()
pub var playback = Playback.idle()

// How many times the design has been changed, and the name has been set, in this tab or another.
// Whatever is about the draft as it stands watches these.
pub var changes = 0
pub var namings = 0

tested claim @design.heap.sections.is_empty() or code_of(@design) == @saved_code.value

fn saved_design() -> Design { read_code(@saved_code.value) else Design.empty() }

// Undo mustn't erase the other tab's work.
fn take_from_other_tab() {
  @design = saved_design()
  @history.clear()
  note_change()
}

// `loose` is where the sections were before the heap dropped.
fn change_to(take changed: Design, loose: [Section] = []) {
  if code_of(changed) == code_of(@design) { return }
  @history.record(@design)
  @design = changed
  save()
  @playback = Playback.dropping(loose, @design.heap.sections)
}

fn save() {
  @saved_code.set(code_of(@design))
  note_change()
}

fn note_change() {
  @changes += 1
  skip_drop()
}

pub fn take_back() {
  if @history.undo(edit @design) { save() }
}

pub fn set_name(new_name: Name) {
  @saved_name.set(new_name)
  @namings += 1
}

// Fails if one of the squares is taken.
pub fn lay(span: Span) {
  var changed = @design
  loose = changed.lay(span)
  change_to(changed, loose: loose)
}

// Returns false if there's no log there.
pub fn remove(column: Int, row: Int) -> Bool {
  var changed = @design
  loose = changed.remove(column, row) else return false
  change_to(changed, loose: loose)
  true
}

pub fn set_stage(column: Int, row: Int, stage: Stage) {
  var changed = @design
  changed.set_stage(column, row, stage)
  change_to(changed)
}

pub fn clear() {
  var changed = @design
  changed.clear()
  change_to(changed)
}

pub fn copy_fire(fire: Fire) {
  change_to(Design.of(fire.start, fire.kettle) else panic("a fire can't be copied"))
}

pub fn move_left_foot(to: Column) {
  var changed = @design
  changed.move_left_foot(to)
  change_to(changed)
}

pub fn move_right_foot(to: Column) {
  var changed = @design
  changed.move_right_foot(to)
  change_to(changed)
}

pub fn play_on(seconds: F64) {
  if @playback.motion() is not none { @playback.advance(seconds) }
}

pub fn skip_drop() { @playback = Playback.idle() }
