import icons { Icon }
import widgets/dialog
import widgets/tooltips { Tooltips }
import ./builder { Builder }
import ./canvas { Canvas }
import ./chooser { Chooser }
import ./collection
import ./commands { handle_key }
import ./draft
import ./game
import ./help { Help }
import ./navigation
import ./panel { Panel }
import ./scoreboard
import ./sharing
import ./shelf
import ./soundtrack
import ./upkeep
import ./workshop

// No handler, even one that's added later, has another way to save a score or a fire.
claim never uses Storage.set except [
  collection.store_unsaved,
  draft.save,
  draft.set_name,
  scoreboard.record,
  shelf.save,
  shelf.mark_as_last,
  soundtrack.toggle_mute,
  upkeep.delete_fire,
  upkeep.replace_fire,
]

// A fire is deleted only once the player has said yes.
claim before upkeep.delete_fire(_) { dialog.confirm returned true }

// So is one that's replaced, unless that only renames it.
claim before upkeep.replace_fire(replacement) {
  replacement.draft.code == replacement.former.code or dialog.confirm returned true
}

// A renaming costs no score or pokes, and nor does a replacement that can't be done.
claim never uses upkeep.forget_progress except [upkeep.delete_fire, upkeep.forget_both_versions]

claim before upkeep.forget_both_versions(replacement) {
  replacement.draft.code != replacement.former.code and collection.replace returned _
}

// A view has to go by way of navigation, so that it can't forget to end the wait for a link.
claim never uses workshop.open except [navigation.go_to_draft]

claim never uses game.open except [
  navigation.go_to_fire,
  upkeep.add_and_open,
  upkeep.delete_fire,
  upkeep.replace_fire,
]

type Overlay = chooser | help

var overlay: Overlay? = none

// Nothing may hide what a link opens.
task make_way_for_link {
  restart on sharing.arrivals

  @overlay = none
}

view Page() {
  <main class="camp dark" on.keydown={handle_key(event)}>
    <header>
      <h1>"Let the Fire Settle"</h1>
      <HeaderButton label="Choose a fire" icon={icons.layout_grid} on.press={@overlay = :chooser}/>
      <HeaderButton label="Build a fire" icon={icons.hammer} on.press={navigation.go_to_draft()}/>
      <HeaderButton
        label={if soundtrack.is_muted { "Turn sound on" } else { "Turn sound off" }}
        icon={if soundtrack.is_muted { icons.volume_x } else { icons.volume_2 }}
        on.press={soundtrack.toggle_mute()}
      />
      <HeaderButton
        label="How to play"
        icon={icons.circle_question_mark}
        on.press={@overlay = :help}
      />
    </header>
    <Canvas/>
    if workshop.is_open { <Builder/> } else { <Panel/> }
    if @overlay == :chooser { <Chooser on.close={@overlay = none}/> }
    if @overlay == :help { <Help on.close={@overlay = none}/> }
    <dialog.ConfirmDialog/>
    <Tooltips/>
  </main>
}

view HeaderButton(label: Str, icon: icons.Drawing, on.press) {
  <button class="ghost icon" aria-label={label} data-tip={label} on.click={on.press()}>
    <Icon name={icon}/>
  </button>
}
