// Her guess at how long a perch would stay level if she went to it. She plays the rotor forward in
// her head, with her own weight on it, but she can't foresee a gust or a hand.
import math { pi }
import ./body
import ./perch { Perch }
import ./rotor { Rotor }
import ./vector { heading, xy }
import ./wings

// The blades' slopes are 60° apart, so one of them is always within this.
pub const level_tilt = 32.0 * pi / 180.0

// A forecast goes in tenths of a second.
const tick = 0.1
pub const horizon_tenths = 120
const stride_tenths = 6
const landing_tenths = 20

// She'll wait this long on a perch for it to come level.
const patience_tenths = 30

pub const stride_seconds = F64(stride_tenths) * tick
pub const landing_seconds = F64(landing_tenths) * tick

pub const most_strides = 5

// She can't catch a perch that's moving faster than this, in meters a second.
pub const fastest_catch = 13.0

// A held rotor that's slower than this, in radians a second, is only trembling.
const tremble = 0.1

// All that she knows when she chooses. `standing_on` is none while she's in the air.
pub data Outlook { rotor: Rotor, wind: F64, is_rotor_held: Bool = false, standing_on: Perch? }

pub fn is_level(rotor: Rotor, perch: Perch) -> Bool {
  claim result == (rotor.tilt(perch.blade).abs() <= 32.0 * pi / 180.0)

  rotor.tilt(perch.blade).abs() <= level_tilt
}

pub fn Outlook.can_reach(self, perch: Perch) -> Bool {
  // The limits are written out, so that a slip in a constant can't change the claims too.
  claim if @standing_on is some(here) { result == (here.strides_to(perch) <= 5) }
  claim if @standing_on is none { result == (@rotor.spin.abs() * perch.radius() <= 13.0) }

  match @standing_on {
    some(here) => here.strides_to(perch) <= most_strides
    none => @rotor.spin.abs() * perch.radius() <= fastest_catch
  }
}

// How long the perch would stay level once she's on it, in tenths of a second.
pub fn Outlook.level_tenths(self, perch: Perch) -> Int {
  claim 0 <= result <= 120

  // It's the length of the first level spell that begins within three seconds of her arrival.
  claim any wait in 0..=30 {
    (every tenths in 0..wait { not @is_level_after(perch, tenths) })
      and (wait == 30 or @is_level_after(perch, wait))
      and (every tenths in wait..wait + result { @is_level_after(perch, tenths) })
      and (result == 120 or not @is_level_after(perch, wait + result))
  }

  var rotor = @rotor_on_arrival(perch)
  spec var waited = 0
  for i in 0..patience_tenths {
    invariant waited == i and identical(rotor, @rotor_after(perch, waited))
    invariant every t in 0..waited { not @is_level_after(perch, t) }

    if is_level(rotor, perch) { break }
    rotor = @ticked(rotor, perch)
    spec waited += 1
  }

  for tenths in 0..horizon_tenths {
    invariant identical(rotor, @rotor_after(perch, waited + tenths))
    invariant every t in waited..waited + tenths { @is_level_after(perch, t) }

    if not is_level(rotor, perch) { return tenths }
    rotor = @ticked(rotor, perch)
  }

  horizon_tenths
}

// The rotor as she imagines it, once she has been on `perch` for this many tenths of a second.
spec fn Outlook.rotor_after(self, perch: Perch, tenths: Int) -> Rotor {
  if tenths <= 0 {
    @rotor_on_arrival(perch)
  } else {
    @ticked(@rotor_after(perch, tenths - 1), perch)
  }
}

spec fn Outlook.is_level_after(self, perch: Perch, tenths: Int) -> Bool {
  is_level(@rotor_after(perch, tenths), perch)
}

// Her weight goes with her along the way, and counts for nothing while she's flying.
pub fn Outlook.rotor_on_arrival(self, goal: Perch) -> Rotor {
  start = @standing_on else return @unladen_after(landing_seconds)
  var rotor = @rotor, here = start
  for _ in 0..start.strides_to(goal) {
    next = here.toward(goal)
    for tenth in 0..stride_tenths {
      rotor = @ticked(rotor, if tenth < stride_tenths / 2 { here } else { next })
    }

    here = next
  }

  rotor
}

// The rotor as it will be if she leaves it alone for up to the length of a landing.
pub fn Outlook.unladen_after(self, seconds: F64) -> Rotor {
  var rotor = @rotor
  for _ in 0..landing_tenths {
    rotor = @turned(rotor, 0.0, 0.0, seconds / F64(landing_tenths))
  }

  rotor
}

fn Outlook.ticked(self, rotor: Rotor, perch: Perch) -> Rotor {
  radius = perch.radius()
  forward = heading(rotor.blade_angle(perch.blade)).across()
  air = xy(@wind, 0.0) - forward * (rotor.spin * radius)
  force = body.weight + wings.drag(air, wings.half_open)
  @turned(rotor, force.along(forward) * radius, body.mass * radius * radius, tick)
}

// She expects a rotor that's held to go on just as it is.
fn Outlook.turned(self, rotor: Rotor, torque: F64, added_inertia: F64, seconds: F64) -> Rotor {
  if @is_rotor_held and rotor.spin.abs() < tremble { return rotor }
  if @is_rotor_held {
    return Rotor { ..rotor, angle: rotor.angle + rotor.spin * seconds }
  }

  rotor.turned(@wind, torque, seconds, added_inertia: added_inertia)
}
