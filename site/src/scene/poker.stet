// The iron poker, which reaches in from where the player sits.
import browser
import ../heap { Side }
import ../piece { Piece }
import ./paint { Pen, set_stroke, stroke_line }
import ./pose { Pose }

// `reach` runs from 0 when it's out of sight to 1 when its tip is on the log.
pub type Poker { tip: (F64, F64) = (0.0, 0.0), toward: Side = :right, reach: F64 = 0.0 }

pub fn Poker.new() -> Poker { Poker {} }

pub fn Poker.push(edit self, piece: Piece, toward: Side, poses: [Pose], seconds: F64) {
  (x, y) = poses[if toward == :right { piece.first } else { piece.last }].middle()
  self = Poker {
    tip: (x - 0.5 * F64(toward.direction.across), y),
    toward,
    reach: min(@reach + seconds * 12.0, 1.0),
  }
}

pub fn Poker.withdraw(edit self, seconds: F64) { @reach = max(@reach - seconds * 4.0, 0.0) }

pub fn Poker.draw(self, pen: Pen) {
  if @reach <= 0.0 { return }
  pen.save()
  pen.global_alpha = @reach
  pen.translate(@tip.0, @tip.1)
  pen.scale(-@toward.direction.across, 1)
  pen.rotate(0.5)
  pen.translate((1.0 - @reach) * 0.8, 0)
  for (color, width) in [("#141216", 0.13), ("#8d8794", 0.055)] {
    set_stroke(pen, color, width)
    stroke_line(pen, [(0.0, 0.0), (20.0, 0.0)])
    stroke_line(pen, [(0.55, 0.0), (0.4, 0.2), (0.5, 0.36)])
  }

  pen.restore()
}
