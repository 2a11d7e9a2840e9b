// When each sound is heard.
import storage
import ./game
import ./synth { Sound, Synth }

live saved_mute = storage.slot("muted", false)
pub live is_muted = @saved_mute.value

// A browser allows sound only after a click or a key press, so this is made for the first poke.
var speaker: Synth? = none

live motion = game.playback.motion()
live is_alight = game.heap.sections.any(section => section.is_ember())

pub fn toggle_mute() { @saved_mute.set(not @is_muted) }

fn play(sound: Sound) {
  if @is_muted or not Window.is_visible() { return }
  if @speaker is none { @speaker = Synth.open() }
  if @speaker is some(speaker) { speaker.play(sound) }
}

// The sound may have been turned off in another tab.
task hush {
  run while @is_muted

  if edit @speaker is some(speaker) { speaker.silence() }
}

task follow_the_turn {
  restart on @motion

  match @motion else return {
    :slide => play(:scrape)
    :landing => play(:thud)
    :burn => play(:flare)
    :fall => {}
  }
}

task whistle {
  run while game.outcome == :won

  play(:whistle)
}

task crackle {
  run while @speaker is not none and @is_alight and not @is_muted

  loop {
    await sleep(Duration.from_ms(30 + Random.below(500)))
    play(:crackle)
  }
}
