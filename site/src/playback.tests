import ./heap { Poke, heap_of }

fn turn_of(sketch: Str, column: Int, row: Int) -> Turn {
  heap_of(sketch).poked(Poke { column, row, toward: :right }) else panic("refused")
}

fn motions(turn: Turn) -> List<Motion> { Playback(turn, 0.0).shots.map(shot => shot.motion) }

test "a turn shows only the things that happen in it" {
  expect motions(turn_of("==", 0, 0)) == [:slide]
  expect motions(turn_of("==== .++", 0, 1)) == [:slide, :burn, :fall, :landing]
  expect motions(turn_of("== =..*", 0, 1)) == [:slide, :fall, :landing, :burn]
}

test "a turn starts where the log was held, never jumps, and ends on the new heap" {
  turn = turn_of("==== .++", 0, 1)
  var playback = Playback(turn, 0.5)
  var last = playback.poses() else panic("nothing to show")
  expect last.map(pose => pose.x) == [1.0, 2.0, 0.5, 1.5, 2.5, 3.5]
  while playback.motion() is not none {
    playback.advance(0.005)
    poses = playback.poses() else poses_of(turn.after.sections)
    for index, pose in poses {
      before = last[index]
      expect (pose.x - before.x).hypot(pose.y - before.y) + (pose.age - before.age).abs() < 0.05
    }

    last = poses
  }
}
