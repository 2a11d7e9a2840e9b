// The whole scene, from the back to the front.
import ../design { Span }
import ../forecast { Forecast }
import ../heap { Side }
import ../piece { Piece }
import ./backdrop
import ./camera { Camera }
import ./flames
import ./grid
import ./hearth
import ./logs
import ./marks
import ./motes { Motes }
import ./paint { Pen }
import ./poker { Poker }
import ./pose { Pose }
import ./rig

pub data Picture {
  night: F64,
  seconds: F64 = 0.0,
  poses: List<Pose> = [],
  hanging: rig.Hanging,
  motes: Motes = Motes(),
  poker: Poker = Poker(),
  forecast: Forecast = Forecast {},
  hint: (Piece, Side)? = none,
  plumb_lines: List<marks.PlumbLine> = [],
  choice: marks.Choice? = none,
  tool_span: Span? = none,
}

pub fn Picture.draw(self, pen: Pen, camera: Camera) {
  backdrop.draw(pen, camera, @night, @seconds)
  hearth.draw_behind(pen)
  rig.draw_frame(pen)
  if @tool_span is not none { grid.draw_lines(pen) }
  flames.draw_behind(pen, @poses, @seconds)
  logs.draw(pen, @poses, @seconds)
  @hanging.draw(pen, @seconds)
  flames.draw_in_front(pen, @poses, @seconds)
  hearth.draw_in_front(pen, @poses)
  @motes.draw(pen)
  for line in @plumb_lines { line.draw(pen, @hanging.feet) }
  @poker.draw(pen)
  if @hint is some((piece, side)) { marks.draw_hint(pen, piece, side, @poses, @seconds) }
  marks.draw_forecast(pen, @forecast, @poses)
  if @choice is some(choice) { marks.draw_choice(pen, choice, @poses) }
  if @tool_span is some(span) {
    grid.draw_names(pen)
    grid.draw_span(pen, span)
  }
}
