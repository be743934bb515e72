// What a mouse or a finger does in the scene. Time stamps are the browser's, in milliseconds.
import ./play
import ./rules/hand { hold_at }
import ./rules/vector { Vector }

data Press { pointer: Int, time_stamp: F64 }

fn Press.seconds_until(self, time_stamp: F64) -> F64 { (time_stamp - @time_stamp) / 1000.0 }

// The last press that took hold of something.
var last_grab: Press? = none

// It counts for just as long as the world's hand is closed, so nothing has to clear it, whatever
// opens the hand. Any other fingers are ignored until then.
live holding = if play.world.hand.hold is none { none } else { @last_grab }

pub live is_holding = @holding is not none
pub live has_grabbed = @last_grab is not none

pub live can_grab =
  hold_at(play.world.hand.position, play.world.turbine, play.world.figure) is not none

pub fn press(pointer: Int, point: Vector, time_stamp: F64) {
  if @is_holding { return }
  if not play.attempt(:grab(point)) or play.world.hand.hold is none { return }
  @last_grab = Press { pointer, time_stamp }
  play.set_paused(false)
}

pub fn move(pointer: Int, point: Vector, time_stamp: F64) {
  if @holding is none {
    _ = play.attempt(:hover(point))
  } else if hold_of(pointer) is some(grab) {
    _ = play.attempt(:move_to(point, grab.seconds_until(time_stamp)))
  }
}

pub fn release(pointer: Int, time_stamp: F64) {
  grab = hold_of(pointer) else return
  _ = play.attempt(:release(grab.seconds_until(time_stamp)))
}

pub fn cancel(pointer: Int) {
  if hold_of(pointer) is not none { _ = play.attempt(:drop) }
}

fn hold_of(pointer: Int) -> Press? {
  if @holding?.pointer == pointer { @holding } else { none }
}

// A button that's released in another window is never reported.
task drop_on_blur {
  loop {
    await Window.wait_for(["blur"])
    if @is_holding { _ = play.attempt(:drop) }
  }
}
