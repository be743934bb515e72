// How the hand has been going round the hub, which decides whether a blade that it lets go is
// flung. Times are seconds since it took hold, by the visitor's clock.

// A flick covers at least this many radians one way, which is 5.7°, within the last this many
// seconds. That has to stay within the quarter of a second that `was_going` promises.
const flick_angle = 0.1
const flick_seconds = 0.2

// One move of the hand. Its angle is clockwise.
pub data Sweep { angle: F64, began: F64, ended: F64 }

pub type Stroke {
  // Its recent moves since it last turned back, oldest first.
  pub readonly sweeps: List<Sweep> = [],
  last_heard: F64 = 0.0,
}

pub fn Stroke.new() -> Stroke { Stroke {} }

pub fn Stroke.extend(edit self, angle: F64, seconds: F64) {
  // The last sweep is always the last move that went round the hub at all.
  claim if angle == 0.0 {
    identical(@sweeps, old @sweeps)
  } else {
    @sweeps.last() is some(last) and identical((last.angle, last.ended), (angle, seconds))
  }

  if angle != 0.0 {
    @sweeps.retain(sweep => sweep.angle * angle > 0.0 and seconds - sweep.ended < flick_seconds)

    // A pointer says nothing while it's still, so a long silence wasn't all spent on this move.
    began = max(@last_heard, seconds - flick_seconds)
    @sweeps.push(Sweep { angle, began, ended: seconds })
  }

  @last_heard = seconds
}

// Whether the hand moved in the quarter of a second before `seconds`, and last went `spin`'s way.
// The quarter is what the visitor is promised: a hand that's been still for that long flings
// nothing. The fifth in `flick_seconds` is our own choice within that, and can be tuned.
pub spec fn Stroke.was_going(self, spin: F64, seconds: F64) -> Bool {
  @sweeps.last() is some(last)
    and seconds - last.ended < 0.25
    and not (spin > 0.0 and last.angle < 0.0)
    and not (spin < 0.0 and last.angle > 0.0)
}

// The speed of the flick that it ends with, in radians a second, or none if it ends with none.
pub fn Stroke.flick_at(self, seconds: F64) -> F64? {
  claim if result is some(spin) { @was_going(spin, seconds) }

  last = try @sweeps.last()
  var angle = 0.0
  for i, sweep in reverse @sweeps {
    invariant i == @sweeps.size or seconds - last.ended < flick_seconds

    if not (seconds - sweep.ended < flick_seconds) { break }
    angle += sweep.angle.abs()
    if angle >= flick_angle {
      return (angle / (last.ended - sweep.began)).copysign(last.angle)
    }
  }

  none
}
