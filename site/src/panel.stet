// The words, figures and buttons beside the fire.
import icons { Icon }
import ./game
import ./message { Message }
import ./night { night_fires }
import ./section { tally }

pub view Panel() {
  <div class="panel">
    <Heading/>
    <Message/>
    <Needs/>
    <Ledger/>
    <Controls/>
  </div>
}

view Heading() {
  <div class="heading">
    <hgroup>
      <p class="eyebrow">
        if game.fire_index is some(index) {
          "Fire {index + 1} of {night_fires.size}"
        } else {
          "Your fire"
        }
      </p>
      <h2>{game.fire.name}</h2>
    </hgroup>
    <dl class="score">
      <div><dt class="eyebrow">"Pokes"</dt><dd>{game.attempt.pokes.size}</dd></div>
      <div><dt class="eyebrow">"Par"</dt><dd class="muted">{game.fire.par()}</dd></div>
    </dl>
  </div>
}

view Needs() {
  live fit = game.fire.kettle.fit(game.heap)

  <section class="needs">
    <h3 class="eyebrow">"The kettle needs"</h3>
    <ul>
      <Need is_met={@fit.has_wood}>"Unburnt wood under both feet"</Need>
      <Need is_met={@fit.is_level}>"Both supports at the same height"</Need>
      <Need is_met={@fit.has_embers}>"A dip between them, with a bare ember"</Need>
    </ul>
  </section>
}

view Need(is_met: Bool, children: view()) {
  <li class.met={is_met}>
    <Icon name={if is_met { icons.circle_check } else { icons.circle_dashed }}/>
    <span class="sr-only">
      if is_met { "Done: " } else { "Not yet: " }
    </span>
    children()
  </li>
}

// One tick for each section, so that the row's length never changes.
view Ledger() {
  live counts = tally(game.heap.sections)

  <section class="ledger">
    <h3 class="eyebrow">"All {game.heap.sections.size} sections"</h3>
    <div class="ticks" aria-hidden="true">
      for index, section in game.heap.sections.sorted_by(section => Int(section.stage)) key index {
        <i class.ember={section.is_ember()} class.ash={section.is_ash()}></i>
      }
    </div>
    <ul>
      <li>"{@counts.wood} wood"</li>
      <li class="ember">{@counts.embers.with_noun("ember", "embers")}</li>
      <li class="ash">"{@counts.ash} ash"</li>
    </ul>
  </section>
}

view Controls() {
  <div class="controls">
    <button disabled={not game.can_undo} on.click={game.take_back()}>
      <Icon name={icons.undo_2}/>"Undo"
    </button>
    <button disabled={not game.has_pokes} on.click={game.start_over()}>
      <Icon name={icons.rotate_ccw}/>"Start over"
    </button>
    <button disabled={not game.is_undecided} on.click={game.ask_for_hint()}>
      <Icon name={icons.lightbulb}/>"Hint"
    </button>
  </div>
}
