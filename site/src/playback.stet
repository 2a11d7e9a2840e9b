// Plays a turn out slowly enough to follow. The rules have already decided all of it.
import ./hand { Spot }
import ./heap { Side, Turn }
import ./piece { Piece }
import ./scene/camera { row_height }
import ./scene/paint { mix }
import ./scene/pose { Pose, poses_of }
import ./section { Section }

// This is in rows a second, each second.
const gravity = 30.0
const slide_seconds = 0.2
const burn_seconds = 0.6
const bounce_seconds = 0.14

// A turn is a series of these. A landing is the bounce at the end of a fall.
pub type Motion = slide | fall | landing | burn

data Shot { motion: Motion, seconds: F64, from: List<Pose>, to: List<Pose> }

pub type Playback { pushed: (Piece, Side)? = none, shots: List<Shot> = [], elapsed: F64 = 0.0 }

pub fn Playback.idle() -> Playback { Playback {} }

// `pull` is how far the player had already dragged the piece.
pub fn Playback.new(turn: Turn, pull: F64) -> Playback {
  var held = poses_of(turn.before)
  for index in turn.piece.first..=turn.piece.last { held[index].x += pull }
  var shots: List<Shot> = [
    Shot { motion: :slide, seconds: slide_seconds, from: held, to: poses_of(turn.slid) },
  ]
  shots += falling(turn.slid, turn.landed)
  if turn.burnt != turn.landed {
    shots.push(Shot {
      motion: :burn,
      seconds: burn_seconds,
      from: poses_of(turn.landed),
      to: poses_of(turn.burnt),
    })
  }

  Playback {
    pushed: (turn.piece, turn.toward),
    shots: shots + falling(turn.burnt, turn.after.sections),
  }
}

// Just a fall, as when a log is laid.
pub fn Playback.dropping(before: [Section], after: [Section]) -> Playback {
  Playback { shots: falling(before, after) }
}

fn falling(before: [Section], after: [Section]) -> List<Shot> {
  rows = List.filled_by(before.size, index => before[index].row - after[index].row).max() else 0
  if rows == 0 { return [] }
  (from, to) = (poses_of(before), poses_of(after))
  [
    Shot { motion: :fall, seconds: (2.0 * F64(rows) / gravity).sqrt(), from, to },
    Shot { motion: :landing, seconds: bounce_seconds, from, to },
  ]
}

// This is none once the turn is over.
pub fn Playback.motion(self) -> Motion? { @shots.first()?.motion }

pub fn Playback.sliding(self) -> (Piece, Side)? {
  if @motion() == :slide { @pushed } else { none }
}

pub fn Playback.advance(edit self, seconds: F64) {
  @elapsed += seconds
  while not @shots.is_empty() and @elapsed >= @shots[0].seconds {
    @elapsed -= @shots.remove(0).seconds
  }
}

pub fn Playback.poses(self) -> List<Pose>? {
  shot = try @shots.first()
  shot.from.map(from => shot.pose_at(from, shot.to[from.index], @elapsed))
}

// The index of the section that this turn is showing at a spot.
pub fn Playback.section_at(self, spot: Spot) -> Int? {
  (try @poses()).find_where(pose => pose.covers(spot.column, -spot.row * row_height))
}

fn Shot.pose_at(self, from: Pose, to: Pose, elapsed: F64) -> Pose {
  part = elapsed / @seconds
  air = mix(from.air, to.air, part)
  match @motion {
    :slide => Pose { ..from, air, x: mix(from.x, to.x, 1.0 - (1.0 - part).powi(2)) }
    :fall => Pose {
      ..from,
      air,
      y: min(from.y + gravity * row_height * elapsed.powi(2) / 2.0, to.y),
    }
    :landing => if from.y == to.y {
      to
    } else {
      Pose { ..to, y: to.y - 0.25 * part * (1.0 - part) }
    }
    :burn => Pose { ..from, air, age: mix(from.age, to.age, part) }
  }
}
