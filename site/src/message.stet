// What the page has to say just now: advice, a hint or a verdict.
import icons { Icon }
import ./collection
import ./game { Notice }
import ./hint { Hint }
import ./kettle { Ruin }
import ./lighting { refusal_text }
import ./navigation
import ./night { night_fires }
import ./scoreboard
import ./scores { stars_for }
import ./sharing
import ./shelf
import ./stars { Stars }

pub view Message() {
  <div class="message" class.won={game.outcome == :won} class.lost={game.outcome is :lost(_)}>
    <Arrival/>
    <div role="status">
      match game.outcome {
        :won => <Praise/>
        :lost(ruin) => {
          <h3>"No tea from this one"</h3>
          <p>"{ruin_text(ruin)} Undo a poke or two, or start over."</p>
        }
        :undecided => <Advice/>
      }
    </div>
    if game.outcome == :won and game.next_index is some(next) {
      <button class="primary" autofocus on.click={navigation.go_to_fire(night_fires[next])}>
        "Next fire"<Icon name={icons.arrow_right}/>
      </button>
    }
    if game.fire.is_mine() { <Share/> }
    if shelf.has_failed {
      <p role="alert">"Some pokes couldn't be saved on this device, so a reload will lose them."</p>
    }
    if game.is_gone {
      <p role="alert">"This fire is no longer among yours, so nothing is saved for it."</p>
    }
    if collection.has_failed {
      <p role="alert">
        "Storage is full or turned off, so a fire that's new will last only for this visit."
      </p>
    }
  </div>
}

view Arrival() {
  if sharing.receive.running {
    <p class="notice" role="alert">"Working out par for the fire in this link…"</p>
  } else if sharing.trouble is some(trouble) {
    <p role="alert">
      match trouble {
        :unreadable => "This link can't be read. It may have been cut short."
        :refused(why) => "The fire in this link won't light. {refusal_text(why)}"
      }
    </p>
  }
}

view Share() {
  live is_won = game.outcome == :won

  <button class.primary={@is_won} autofocus={@is_won} on.click={sharing.copy_link()}>
    <Icon name={icons.link}/>"Copy link"
  </button>
  <div class="copying" aria-live="polite">
    match sharing.copying {
      none => {}
      some(:copied) => <p class="notice">"The link is copied."</p>
      some(:failed(address)) => {
        <p>"The link couldn't be copied, so here it is:"</p>
        <p class="address">{address}</p>
      }
    }
  </div>
}

view Advice() {
  if game.notice is some(notice) {
    <p class="notice">{notice_text(notice)}</p>
  } else if game.is_undecided and game.attempt.pokes.size >= game.fire.par() {
    <p>"Par has slipped by. Play on, undo, or ask for a hint to see if there's still a way."</p>
  } else {
    <p>{game.fire.advice}</p>
  }
}

view Praise() {
  (pokes, par) = (game.attempt.pokes.size, game.fire.par())
  taken = pokes.with_noun("poke", "pokes")

  <h3>"The kettle's on!"<Stars count={stars_for(pokes, par)}/></h3>
  <p>
    if pokes == par {
      "You took {taken}, and it can't be done in fewer."
    } else {
      "You took {taken}. It can be done in {par}."
    }
  </p>
  if not game.fire.is_mine() and scoreboard.first_unwon is none {
    <p>
      "Every fire has had its kettle, and you have {scoreboard.stars_earned} of {scoreboard.stars_in_night} stars."
    </p>
  }
}

table ruin_text(ruin: Ruin) -> Str {
  :gone_out   => "The last ember has gone out."
  :burnt_flat => "There isn't enough wood left off the ground to hold the kettle."
}

fn notice_text(notice: Notice) -> Text {
  match notice {
    :blocked => "That log has no room to slide that way."
    :nothing_chosen => "Choose a log first, with the up and down keys."
    :thinking => "Staring into the flames…"
    :hint(hint) => hint_text(hint)
  }
}

fn hint_text(hint: Hint) -> Text {
  match hint {
    :next(poke, to_go) => {
      rest = if to_go == 1 {
        "That's all it needs."
      } else {
        "That leaves {(to_go - 1).with_noun("more poke", "more pokes")} to find."
      }

      "Poke the marked log to the {poke.toward.name}. {rest}"
    }
    :go_back(pokes, is_hopeless) => {
      why = if is_hopeless {
        "This fire can't be won from here."
      } else {
        "There's no quick way from here."
      }

      "{why} Undo {pokes.with_noun("poke", "pokes")} to get back on track."
    }
    :too_tangled => "This one's too tangled for a hint."
  }
}
