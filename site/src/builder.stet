// The tools beside the hearth while a fire is being built.
import icons { Icon }
import ./design { narrowest }
import ./draft
import ./game
import ./lighting { refusal_text }
import ./name { Edit, default_name, most_code_points }
import ./replacement { Obstacle }
import ./section { column_name, columns, square_name }
import ./toolbox { Notice, Tool }
import ./workshop

table label_of(tool: Tool) -> Str {
  :log     => "Lay"
  :remove  => "Remove"
  :wood    => "Wood"
  :blazing => "Blazing"
  :fading  => "Fading"
}

table advice_for(tool: Tool) -> Str {
  :log     => "Drag along a row to lay a log. It drops when you let go."
  :remove  => "Tap a log to remove it."
  :wood    => "Tap a section to make it wood."
  :blazing => "Tap a section to make it a blazing ember."
  :fading  => "Tap a section to make it a fading ember."
}

pub view Builder() {
  <div class="builder">
    <hgroup>
      <h2>"Your draft"</h2>
      <button class="ghost" on.click={workshop.close()}>
        <Icon name={icons.arrow_left}/>"Back to play"
      </button>
    </hgroup>
    <div class="tools" role="group" aria-label="Tools">
      for tool in Tool.all {
        <button
          class="tool-{tool.name}"
          aria-pressed={if tool == toolbox.tool { "true" } else { "false" }}
          on.click={toolbox.pick(tool)}
        >
          {label_of(tool)}
        </button>
      }
    </div>
    <p class="advice" role="status" class.notice={toolbox.notice is not none}>
      if toolbox.notice is some(notice) {
        {notice_text(notice)}
      } else {
        {advice_for(toolbox.tool)}
      }
    </p>
    <Changes/>
    <Feet/>
    <LightingForm/>
    <p class="keys muted">
      "On a keyboard, the arrows choose a square. L begins a log and ends it, X removes one, and W, B and F make wood, blazing and fading."
    </p>
  </div>
}

view Changes() {
  <div class="changes">
    <button disabled={not draft.can_undo} on.click={draft.take_back()}>
      <Icon name={icons.undo_2}/>"Undo"
    </button>
    <button on.click={draft.clear()}>
      <Icon name={icons.brush_cleaning}/>"Clear the hearth"
    </button>
    <button class="copy" on.click={draft.copy_fire(game.fire)}>
      <Icon name={icons.copy_plus}/>"Copy “{game.fire.name}” to the draft"
    </button>
  </div>
}

view Feet() {
  <div class="feet">
    <label>
      "Left foot"
      <select value={draft.design.kettle.left} on.change={draft.move_left_foot(value)}>
        for column in 0..columns - narrowest {
          <option value={column}>{column_name(column)}</option>
        }
      </select>
    </label>
    <label>
      "Right foot"
      <select value={draft.design.kettle.right} on.change={draft.move_right_foot(value)}>
        for column in narrowest..columns { <option value={column}>{column_name(column)}</option> }
      </select>
    </label>
  </div>
}

view LightingForm() {
  <form on.submit={workshop.light_it()}>
    <p class="verdict" role="status">
      match workshop.verdict {
        none => {}
        some(:checking) => "Working out par…"
        some(:not_lit(why)) => {
          <span class="refused">"This fire won't light. {refusal_text(why)}"</span>
        }
        some(:not_replaced(why)) => {
          <span class="refused">"Nothing was replaced. {obstacle_text(why)}"</span>
        }
      }
    </p>
    <NameField/>
    <button class="primary"><Icon name={icons.flame}/>"Light it"</button>
    if workshop.can_replace {
      <button type="button" class="replace" on.click={workshop.replace_it()}>
        <Icon name={icons.replace}/>"Replace “{game.fire.name}”"
      </button>
    }
  </form>
}

// The browser lays out a paste before the page hears of it, so it has to cut an endless one itself.
// It counts up to two units to a code point, so a paste that it cuts is still too long to be taken.
const most_units = 2 * (most_code_points + 1)

view NameField() {
  // A field of Names wouldn't tell of text that's too long, and would leave it showing.
  live text: Text = draft.name

  // The last edit, if it was cut short.
  var cut: Edit? = none

  fn enter(typed: Str, caret: Int) {
    whole = Edit(draft.name, typed, caret)
    is_stray = @cut is some(cut) and whole.continues(cut)
    kept = if is_stray { Edit { ..whole, entered: "" } } else { whole.cut_short() }
    @cut = if kept == whole { none } else { some(kept) }
    draft.set_name(kept.text())
    if kept != whole { Window.place_caret("name", kept.before + kept.entered) }
  }

  <label>
    "Name"
    <input
      id="name"
      placeholder={default_name}
      autocomplete="off"
      maxlength={most_units}
      value={@text}
      on.input={enter(value, event.selection?.1 else value.size)}
    />
  </label>
}

fn obstacle_text(obstacle: Obstacle) -> Text {
  match obstacle {
    :gone => "That fire is no longer among yours."
    :twin(name) => "You already have this fire, as “{name}”."
    :not_stored => "It couldn't be saved, since storage is full or turned off."
  }
}

fn notice_text(notice: Notice) -> Text {
  match notice {
    :taken(column, row) => "A log can't go there, since {square_name(column, row)} is taken."
    :no_log(column, row) => "There's no log at {square_name(column, row)}."
  }
}
