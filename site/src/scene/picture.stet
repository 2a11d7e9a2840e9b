// The whole scene, from the back to the front.
import ./backdrop
import ./camera { Camera }
import ./flames
import ./hearth
import ./logs
import ./marks
import ./paint { Pen }
import ./pose { Pose }

pub data Picture { night: F64, seconds: F64, poses: List<Pose>, choice: marks.Choice? }

pub fn Picture.draw(self, pen: Pen, camera: Camera) {
  backdrop.draw(pen, camera, @night, @seconds)
  hearth.draw_behind(pen)
  flames.draw_behind(pen, @poses, @seconds)
  logs.draw(pen, @poses, @seconds)
  flames.draw_in_front(pen, @poses, @seconds)
  hearth.draw_in_front(pen, @poses)
  if @choice is some(choice) { marks.draw_choice(pen, choice, @poses) }
}
