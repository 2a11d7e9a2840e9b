import ./heap { Poke, heap_of }
import ./model { random_turns }

fn turn_of(sketch: Str, column: Int, row: Int) -> Turn {
  heap_of(sketch).poked(Poke { column, row, toward: :right }) else panic("refused")
}

fn motions(turn: Turn) -> List<Motion> { Playback(turn, 0.0).shots.map(shot => shot.motion) }

fn distance(a: Pose, b: Pose) -> F64 { (a.x - b.x).hypot(a.y - b.y) + (a.age - b.age).abs() }

test "a turn shows only the things that happen in it" {
  expect motions(turn_of("==", 0, 0)) == [:slide]
  expect motions(turn_of("==== .++", 0, 1)) == [:slide, :burn, :fall, :landing]
  expect motions(turn_of("== =..*", 0, 1)) == [:slide, :fall, :landing, :burn]
}

test "a turn starts where the log was held, never jumps, and ends on the new heap" {
  turn = turn_of("==== .++", 0, 1)
  var playback = Playback(turn, 0.5)
  var last = playback.poses() else panic("nothing to show")
  expect last.map(pose => pose.x) == [1.0, 2.0, 0.5, 1.5, 2.5, 3.5]
  while playback.motion() is not none {
    playback.advance(0.005)
    poses = playback.poses() else poses_of(turn.after.sections)
    for index, pose in poses { expect distance(last[index], pose) < 0.05 }
    last = poses
  }
}

test "any turn plays from the old heap to the new, with each shot ending where the next starts" (
  seed: u32,
) {
  for turn in random_turns(seed) {
    var playback = Playback(turn, 0.0)
    expect playback.sliding() == (turn.piece, turn.toward)
    expect playback.poses() == poses_of(turn.before)
    while playback.shots.first()?.seconds is some(seconds) {
      playback.advance(seconds - playback.elapsed - 0.001)
      last = playback.poses() else panic("the shot ended early")
      playback.advance(0.002)
      expect playback.sliding() is none
      poses = playback.poses() else poses_of(turn.after.sections)
      for index, pose in poses { expect distance(last[index], pose) < 0.05 }
    }
  }
}
