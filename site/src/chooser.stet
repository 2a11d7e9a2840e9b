// A picture of every fire, with the stars that it has earned and any pokes that it's keeping.
import icons { Icon }
import storage
import widgets/dialog
import ./collection
import ./fire { Fire }
import ./game
import ./navigation
import ./night { night_fires }
import ./scoreboard
import ./sheet { Sheet }
import ./shelf
import ./stars { Stars }
import ./thumbnail { Thumbnail }
import ./upkeep
import ./workshop

pub view Chooser(on.close) {
  var kept = count_pokes()
  live other_tabs = storage.watch(shelf.pokes_prefix, on.outside_change: @kept = count_pokes())

  task count_for_new_fires {
    restart on collection.fires

    @kept = count_pokes()
  }

  action ask_to_delete(fire: Fire) {
    skip if running

    question = "Delete “{fire.name}”?"
    detail = "Its score and its pokes will go with it."
    if await dialog.confirm(question, detail: detail, accept: "Delete", is_destructive: true) {
      is_on_it = fire.id() == game.fire.id() and not workshop.is_open
      upkeep.delete_fire(fire)
      if is_on_it { await on.close() }
    }
  }

  <Sheet title="From dusk until dawn" on.close={on.close()}>
    <p class="muted">
      "You have {scoreboard.stars_earned} of {scoreboard.stars_in_night} stars. Light the fires in any order."
    </p>
    <ol class="fires">
      for index, fire in night_fires key index {
        <li>
          <Tile fire={fire} label="{index + 1}. {fire.name}" kept={@kept} on.open={on.close()}/>
        </li>
      }
    </ol>
    <h3>"Your fires"</h3>
    if collection.fires.is_empty() {
      <p class="muted">"You have none yet. Build one with the hammer, or open a friend's link."</p>
    } else {
      <ol class="mine">
        for fire in collection.fires key fire.id() {
          <li>
            <Tile fire={fire} label={fire.name} kept={@kept} on.open={on.close()}/>
            <button
              class="ghost icon delete"
              aria-label="Delete {fire.name}"
              on.click={ask_to_delete(fire)}
            >
              <Icon name={icons.trash}/>
            </button>
          </li>
        }
      </ol>
    }
  </Sheet>
}

fn count_pokes() -> Map<Text, Int> { shelf.count_pokes(night_fires + collection.fires) }

view Tile(fire: Fire, label: Str, kept: Map<Text, Int>, on.open) {
  pokes = if game.is_in_play(fire) { some(game.attempt.pokes.size) } else { kept.get(fire.id()) }

  <button
    class="plain tile"
    aria-current={if fire.id() == game.fire.id() { "true" } else { "false" }}
    on.click={
      navigation.go_to_fire(fire)
      on.open()
    }
  >
    <Thumbnail heap={fire.start} kettle={fire.kettle}/>
    <span class="name">{label}</span>
    if pokes is some(count) and count > 0 {
      <span class="pokes">{count.with_noun("poke", "pokes")}</span>
    }
    <Stars count={scoreboard.scores.stars(fire)}/>
  </button>
}
