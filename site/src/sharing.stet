// Sending a fire by a link, and receiving one.
import browser
import router
import ./collection
import ./game
import ./lighting { Refusal }
import ./link { read_link, write_link }
import ./upkeep
import ./workshop

pub type Copying = copied | failed(address: Text)
pub type Trouble = unreadable | refused(Refusal)

pub var copying: Copying? = none
pub var trouble: Trouble? = none

// How many links this tab has been sent to.
pub var arrivals = 0

pub action copy_link() {
  restart if running

  code = game.fire.code else return
  address = "{window.origin}/#{write_link(game.fire.name, code)}"
  @copying = none
  @copying = if await Clipboard.write(address) { :copied } else { :failed(address) }
}

task forget_copying {
  restart on game.fire

  copy_link.stop()
  @copying = none
}

task forget_trouble {
  restart on game.fire.id(), game.attempt.pokes

  @trouble = none
}

// A link leaves the address at once, so that it acts only once.
task watch_address {
  restart on router.fragment()

  link = router.fragment()
  if link.is_empty() { return }
  router.replace(router.with_current_query("/"))
  receive(link)
}

pub action receive(link: Text) {
  restart if running

  @arrivals += 1
  @trouble = none
  workshop.close()
  plan = read_link(link) else {
    @trouble = :unreadable
    return
  }

  match await collection.check(plan) {
    :refused(why) => @trouble = :refused(why)
    :lit(fire) => upkeep.add_and_open(fire)
  }
}

// The player has gone elsewhere.
pub fn forget_link() {
  receive.stop()
  @trouble = none
}
