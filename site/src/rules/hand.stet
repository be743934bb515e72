// The visitor's hand, which can hold a blade, the tower or her tail, and can fling or tug.
import math { tau }
import ./body { Motion }
import ./figure { Figure }
import ./perch { Blade, blade_count }
import ./rotor { inertia }
import ./stroke { Stroke }
import ./tail { Grasp, link_count, link_length }
import ./turbine { Push, Turbine, blade_length, tower_height }
import ./vector { Vector, wrapped, xy }

// The hand can take hold of something that's this many meters away.
const reach = 2.2

// The hardest that it can spin the rotor, in radians a second and in newton meters.
const fastest_spin = 4.5
const most_torque = 8.0 * inertia

// A gusty gale can race the rotor past that, though never to this, so a flick still adds to it.
const fastest_racing_flick = 6.0

// A held blade closes its gap to the hand at this rate, per second.
const chasing_rate = 5.0

// A fling without a drag is gentler, so that she has a chance of riding it out.
const gentle_torque = 3.0 * inertia

// The hardest that it can pull, in newtons. Her two feet can't hold against this.
const most_pull = 30000.0

// A tug pulls this hard, and each one that comes before it's over adds as much again.
const tug_pull = 10000.0
const tug_seconds = 0.9
const tap_seconds = 0.25

// Each hold remembers how it was first taken, so that taking it jerks nothing. A blade's `aim` is
// the angle that the hand has led it to, counting whole turns.
pub type Hold = blade(blade: Blade, aim: F64) | tower(x_offset: F64) | tail(joint: Int, slack: F64)

data Fling { spin: F64, torque: F64, seconds_left: F64 }
data Tug { pull: F64, seconds_left: F64 }

pub type Hand {
  pub readonly hold: Hold? = none,
  pub readonly position: Vector = Vector {},
  stroke: Stroke = Stroke(),
  fling: Fling? = none,
  tug: Tug? = none,
}
  // Only time runs a tug down. Anything else leaves it as it was, or starts a new one.
  claim every method except [advance] {
    identical(@tug, old @tug) or (@tug is some(tug) and tug.seconds_left == 0.9)
  }
  // Only letting go or a button begins a fling, and nothing turns one round.
  claim every method except [release, fling_rotor] {
    if @fling is some(fling) { old @fling is some(was) and identical(fling.spin, was.spin) }
  }

pub fn Hand.new() -> Hand { Hand {} }

// This is measured from where the hub belongs. From where it is, the tower's sway would turn a held
// rotor, and feed on itself.
fn bearing(point: Vector) -> F64 { (point - xy(0.0, -tower_height)).angle() }

// What a hand at `point` would take hold of. Her tail comes first, where it crosses something else.
pub fn hold_at(point: Vector, turbine: Turbine, figure: Figure) -> Hold? {
  var options = List<(F64, Hold)>()
  for joint, place in figure.tail.joints {
    slack = max(figure.position.distance_to(point), 1.2 + link_length * F64(joint))
    options.push((place.distance_to(point) - 0.5, :tail(joint, slack)))
  }

  // A hand on her trunk has her by the root of her tail.
  options.push((figure.position.distance_to(point) - 1.0, :tail(0, reach + 1.0)))

  for meters in 1..=blade_length.to_int_clamped() {
    for blade in 0..blade_count {
      distance = turbine.blade_point(blade, F64(meters)).distance_to(point)
      options.push((distance, :blade(blade, turbine.rotor.blade_angle(blade))))
    }
  }

  for meters in 3..tower_height.to_int_clamped() {
    distance = turbine.tower_point(F64(meters) / tower_height).distance_to(point)
    options.push((distance + 0.8, :tower(point.x - turbine.tower.offset)))
  }

  (distance, nearest) = try options.min_by(option => option.0)
  if distance <= reach { nearest } else { none }
}

// Moves an empty hand. One that's holding something has to say when it moved, by `move_to`.
pub fn Hand.hover(edit self, point: Vector) {
  if @hold is none { @position = point }
}

pub fn Hand.grab(edit self, point: Vector, turbine: Turbine, figure: Figure) {
  claim @stroke.sweeps.is_empty()

  @position = point
  @hold = hold_at(point, turbine, figure)
  @stroke = Stroke()
  if @is_holding_rotor() { @fling = none }
}

// `held_seconds` is by the visitor's clock, since the world's can be slowed or paused.
pub fn Hand.move_to(edit self, point: Vector, turbine: Turbine, held_seconds: F64) {
  turn = wrapped(bearing(point) - bearing(@position))
  @position = point
  some(:blade(blade, aim)) = @hold else return
  @stroke.extend(turn, held_seconds)

  // A blade that has been well and truly lapped is let off the lap, so that it stops soon after the
  // hand does.
  lag = aim + turn - turbine.rotor.blade_angle(blade)
  lap = if lag.abs() > tau + 1.0 { tau.copysign(lag) } else { 0.0 }
  @hold = :blade(blade, aim + turn - lap)
}

// A blade that's let go by a moving hand is flung, and a tap on her tail is a tug.
pub fn Hand.release(edit self, turbine: Turbine, held_seconds: F64) {
  // A fling goes the way that the hand last moved, and a hand that's still begins none.
  claim identical(@fling, old @fling)
    or (@fling is some(fling) and @stroke.was_going(fling.spin, held_seconds))

  if @is_holding_rotor() and @stroke.flick_at(held_seconds) is some(flick) {
    is_racing = turbine.rotor.spin * flick.sign() >= fastest_spin
    limit = if is_racing { fastest_racing_flick } else { fastest_spin }
    @fling = Fling { spin: flick.clamp(-limit, limit), torque: most_torque, seconds_left: 0.45 }
  }

  if @hold is some(:tail(_, _)) and held_seconds < tap_seconds { @tug_tail() }
  @drop()
}

pub fn Hand.drop(edit self) { @hold = none }

// `direction` is 1 for clockwise and -1 for the other way. Each fling adds to the spin.
pub fn Hand.fling_rotor(edit self, direction: F64, turbine: Turbine) {
  claim if direction.abs() == 1.0 and not turbine.rotor.spin.is_nan() {
    @fling is some(fling) and fling.spin * direction > 0.0
  }

  spin = direction * min(max(direction * turbine.rotor.spin, 0.0) + 2.0, fastest_spin)
  @fling = Fling { spin, torque: gentle_torque, seconds_left: 1.1 }
}

pub fn Hand.tug_tail(edit self) {
  claim @tug is some(tug) and tug.seconds_left == 0.9
  claim identical(@tug?.pull, some(min((old @tug?.pull else 0.0) + 10000.0, 30000.0)))

  @tug = Tug { pull: min((@tug?.pull else 0.0) + tug_pull, most_pull), seconds_left: tug_seconds }
}

pub fn Hand.advance(edit self, seconds: F64) {
  // Time ends no hold, and counts a tug down until it has run out.
  claim identical(@hold, old @hold)
  claim if old @tug is some(tug) and not (tug.seconds_left - seconds <= 0.0) {
    identical(@tug, some(Tug { ..tug, seconds_left: tug.seconds_left - seconds }))
  } else {
    @tug is none
  }

  if edit @fling is some(fling) { fling.seconds_left -= seconds }
  if edit @tug is some(tug) { tug.seconds_left -= seconds }
  if @fling is some(fling) and fling.seconds_left <= 0.0 { @fling = none }
  if @tug is some(tug) and tug.seconds_left <= 0.0 { @tug = none }
}

// Whether both hands are empty, with the same fling and tug under way. They may be anywhere.
pub spec fn Hand.is_as_idle_as(self, other: Hand) -> Bool {
  @hold is none
    and other.hold is none
    and identical(@fling, other.fling)
    and identical(@tug, other.tug)
}

pub spec fn Hand.is_opened(self, was: Hand) -> Bool { identical(self, Hand { ..was, hold: none }) }

pub spec fn Hand.has_begun_nothing_since(self, was: Hand) -> Bool {
  (@fling is none or was.fling is not none) and (@tug is none or was.tug is not none)
}

// Where an empty hand is makes no difference to anything that the world asks of it.
pub proof fn an_empty_hand_moves_nothing(
  hand: Hand,
  other: Hand,
  turbine: Turbine,
  body: Motion,
  figure: Figure,
) {
  require hand.is_as_idle_as(other)

  claim identical(hand.push(turbine), other.push(turbine))
  claim identical(hand.tail_pull(body, figure), other.tail_pull(body, figure))
  claim identical(hand.grasp_on_tail(figure), other.grasp_on_tail(figure))
  claim not hand.is_holding_rotor()

  // That stays so as time passes.
  claim every seconds: F64 { hand.after(seconds).is_as_idle_as(other.after(seconds)) }
}

spec fn Hand.after(self, seconds: F64) -> Hand {
  var later = copy self
  later.advance(seconds)
  later
}

pub fn Hand.is_holding_rotor(self) -> Bool { @hold is some(:blade(_, _)) }

// A held blade chases the hand, and the further behind it is, the faster it goes.
fn Hand.dragged_spin(self, turbine: Turbine) -> F64? {
  some(:blade(blade, aim)) = @hold else return none
  (chasing_rate * (aim - turbine.rotor.blade_angle(blade))).clamp(-fastest_spin, fastest_spin)
}

pub fn Hand.push(self, turbine: Turbine) -> Push {
  // With no blade held, only a fling turns the rotor, and never against its own direction.
  claim if not @is_holding_rotor() {
    (if result.torque > 0.0 { @fling is some(fling) and fling.spin > 0.0 })
      and (if result.torque < 0.0 { @fling is some(fling) and fling.spin < 0.0 })
  }

  var push = Push {}
  if @dragged_spin(turbine) is some(spin) {
    push.torque = torque_toward(spin, turbine, most_torque)

    // A hand on a blade steadies the tower too.
    push.sideways = -3000.0 * turbine.tower.speed
  } else if @fling is some(fling) {
    // A rotor that's already faster than the fling is left alone.
    torque = torque_toward(fling.spin, turbine, fling.torque)
    if torque * fling.spin > 0.0 { push.torque = torque }
  }

  if @hold is some(:tower(x_offset)) {
    stretch = @position.x - x_offset - turbine.tower.offset
    push.sideways = (8000.0 * stretch - 3000.0 * turbine.tower.speed).clamp(-most_pull, most_pull)
  }

  push
}

fn torque_toward(spin: F64, turbine: Turbine, limit: F64) -> F64 {
  (14.0 * inertia * (spin - turbine.rotor.spin)).clamp(-limit, limit)
}

// A slack hold counts as having her tail, and so does a tug for as long as it lasts.
pub spec fn Hand.has_her_tail(self) -> Bool { @hold is some(:tail(_, _)) or @tug is not none }

// The force on her body, or none if nobody has her tail.
pub fn Hand.tail_pull(self, body: Motion, figure: Figure) -> Vector? {
  claim (result is not none) == @has_her_tail()

  // She feels the whole of a tug, whatever the hand has hold of. Only a haul on her tail alters it.
  spec is_hauling =
    @hold is some(:tail(_, slack)) and not (body.position.distance_to(@position) <= slack)
  claim if @tug is some(tug) and not is_hauling {
    identical(result, some(xy(-0.6 * figure.facing, 0.8) * tug.pull))
  }

  tugging = @tug.map(tug => tug_direction(figure) * tug.pull)
  some(:tail(_, slack)) = @hold else return tugging
  line = @position - body.position
  if line.length() <= slack { return tugging else Vector {} }
  tension = 6000.0 * (line.length() - slack) - 800.0 * body.velocity.along(line.with_length(1.0))
  hauling = line.with_length(tension.clamp(0.0, most_pull))
  (hauling + (tugging else Vector {})).limited_to(most_pull)
}

pub fn Hand.grasp_on_tail(self, figure: Figure) -> Grasp? {
  if @hold is some(:tail(joint, _)) { return Grasp { joint, position: @position } }
  tug = try @tug
  straight_out = figure.position + tug_direction(figure) * (6.5 + 0.8 * tug.pull / tug_pull)
  Grasp { joint: link_count, position: figure.tail.tip().toward(straight_out, 0.35) }
}

// A tug is downward and from behind.
fn tug_direction(figure: Figure) -> Vector { xy(-0.6 * figure.facing, 0.8) }
