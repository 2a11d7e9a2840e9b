// Opening and closing the workshop, and what comes of its draft: a new fire, or a replacement.
import unicode
import widgets/dialog
import ./collection
import ./draft
import ./game
import ./lighting { Refusal }
import ./plan { Plan }
import ./replacement { Obstacle, Replacement }
import ./toolbox
import ./upkeep

pub type Verdict = checking | not_lit(Refusal) | not_replaced(Obstacle)

// Whether the page shows the draft in place of the fire in play.
pub var is_open = false
pub live can_replace = game.fire.is_mine() and not game.is_gone

// Why the last press of "Light it" or "Replace" came to nothing, if it did.
var setback: Verdict? = none
live is_checking = light_it.running or replace_it.running
pub live verdict: Verdict? = if @is_checking { :checking } else { @setback }

// Nobody waits for, or is asked about, the replacing of a fire that they no longer have.
tested claim if replace_it.running or ask_to_replace.running {
  game.fire.is_mine() and not game.is_gone
}

pub fn open() {
  game.let_go()
  @is_open = true
}

pub fn close() {
  @is_open = false
  draft.skip_drop()
  toolbox.put_away()
  call_off()
}

// A check, a question or a verdict is only about the draft as it stood.
task follow_draft {
  restart on draft.changes, draft.namings

  call_off()
}

// Ends any wait or question, and takes the verdict away.
fn call_off() {
  light_it.stop()
  replace_it.stop()
  ask_to_replace.stop()
  @setback = none
}

pub action light_it() {
  skip if running

  replace_it.stop()
  @setback = none
  match await collection.check(Plan(draft.name, draft.design)) {
    :refused(why) => @setback = :not_lit(why)
    :lit(fire) => {
      upkeep.add_and_open(fire)
      close()
    }
  }
}

pub action replace_it() {
  skip if running

  light_it.stop()
  @setback = none
  former = copy game.fire
  plan = Plan(draft.name, draft.design)
  new_name = if unicode.trim(draft.name).is_empty() { none } else { some(plan.name) }
  match await collection.check(plan) {
    :refused(why) => @setback = :not_lit(why)
    :lit(fire) => ask_to_replace(Replacement { former, draft: fire, name: new_name })
  }
}

action ask_to_replace(replacement: Replacement) {
  restart if running

  {
    if not replacement.is_renaming() {
      _ = collection.successor(replacement)  // There's no use in asking if it can't be done.
      question = "Replace “{replacement.former.name}”?"
      detail = "The old version will go, with its score and its pokes."
      is_sure =
        await dialog.confirm(question, detail: detail, accept: "Replace", is_destructive: true)
      if not is_sure { return }
    }

    upkeep.replace_fire(replacement)
    close()
  } catch why {
    @setback = :not_replaced(why)
  }
}

// The button goes with its fire, and the dialog would then drop its question without saying why.
task stop_replacing_gone_fire {
  run while (replace_it.running or ask_to_replace.running) and not @can_replace

  call_off()
  @setback = :not_replaced(:gone)
}
