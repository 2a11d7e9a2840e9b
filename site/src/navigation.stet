// Where the player can choose to go. Going anywhere ends the wait for a link, which would otherwise
// take them away again.
import ./fire { Fire }
import ./game
import ./sharing
import ./workshop

pub fn go_to_fire(fire: Fire) {
  sharing.forget_link()
  workshop.close()
  game.open(fire)
}

pub fn go_to_draft() {
  sharing.forget_link()
  workshop.open()
}
