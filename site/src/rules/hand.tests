import ./feet
import ./readings { rpm }
import ./visitor { Pace, on_blade, on_sky, on_tower, take_blade, wheel }
import ./world { World, asleep_on_tip, film, spinning_at }

fn grab(edit world: World, point: Vector) { world.hand.grab(point, world.turbine, world.figure) }

fn is_torn_off(frames: [World]) -> Bool {
  frames.any(frame => frame.wyvern.activity == :falling(:torn_off))
}

test "the hand takes whatever is under it, and nothing from the sky" {
  world = World()
  (turbine, figure) = (world.turbine, world.figure)
  expect hold_at(turbine.blade_point(2, 11.0), turbine, figure) is some(:blade(2, _))
  expect hold_at(xy(0.0, -5.0), turbine, figure) is some(:tower(_))
  expect hold_at(figure.tail.tip(), turbine, figure) is some(:tail(12, _))
  expect hold_at(figure.position, turbine, figure) is some(:tail(0, _))
  expect hold_at(xy(15.0, -10.0), turbine, figure) is none
}

test "hovering moves an empty hand, and not one that's holding something" {
  var world = World()
  world.hand.hover(on_sky)
  expect world.hand.position == on_sky
  grab(edit world, on_tower)
  world.hand.hover(on_sky)
  expect world.hand.position == on_tower
}

test "a blade that's moved gently follows the hand without waking her, and isn't flung" {
  var world = World()
  var drag = take_blade(edit world)
  expect drag.turn(edit world, -0.4, 2.0).all(frame => frame.wyvern.is_asleep())
  drag.rest(edit world, 1.0)
  expect on_blade(world).distance_to(world.hand.position) < 0.3
  drag.let_go(edit world)
  expect film(edit world, 1.0).all(frame => frame.turbine.rotor.spin.abs() < 0.1)
}

test "a quick flick spins the rotor that way, and throws her off" {
  direction = each(1.0, -1.0)
  var world = World()
  var drag = take_blade(edit world)
  _ = drag.turn(edit world, direction, 0.15)
  drag.let_go(edit world)
  expect film(edit world, 1.0).any(frame => direction * frame.turbine.rotor.spin > 2.5)
  expect not world.wyvern.feet.is_touching()
}

test "a flick of 5.8° round the upright hub flings a blade, and one of 5.6° only drops it" {
  is_flung = each(true, false)
  var world = World()
  _ = film(edit world, 1.0)
  var drag = take_blade(edit world)
  _ = drag.turn(edit world, (if is_flung { 5.8 } else { 5.6 }).to_radians(), 0.05)
  drag.let_go(edit world)
  expect (world.hand.fling is not none) == is_flung
  if is_flung {
    expect is_torn_off(film(edit world, 0.5)) and rpm(world.turbine.rotor).round() == 19.0
  } else {
    expect film(edit world, 1.0).all(frame => frame.wyvern.is_asleep())
  }
}

test "a click on a spinning blade doesn't fling it backward" {
  var world = spinning_at(2.3)
  var drag = take_blade(edit world)
  drag.rest(edit world, 0.2)
  drag.let_go(edit world)
  expect film(edit world, 0.5).all(frame => frame.turbine.rotor.spin > 0.0)
}

test "a blade that's whirled faster than it can follow still goes the way that it's whirled" {
  direction = each(1.0, -1.0)
  var world = World()
  var drag = take_blade(edit world)
  _ = drag.turn(edit world, direction * 6.0, 0.5)
  drag.let_go(edit world)
  _ = film(edit world, 0.4)
  expect direction * world.turbine.rotor.spin > 4.0
}

test "a whirled blade that's still held comes to the hand within three seconds, and isn't flung" {
  var world = spinning_at(0.0)
  var drag = take_blade(edit world)
  seconds = F64(each(100, 300, 600)) / 120.0
  _ = drag.turn(edit world, 18.0 * seconds, seconds)
  drag.rest(edit world, 3.0)
  expect on_blade(world).distance_to(world.hand.position) < 1.0
  drag.let_go(edit world)
  expect world.hand.fling is none
}

// These are in tenths of a radian a second. The rotor never does 7, and a hand can do three turns.
type RotorSpeed = Int where -70 <= it <= 70
type HandSpeed = Int where -200 <= it <= 200
type DragTenths = Int where 1 <= it <= 40

test "however the rotor was turning, it's only flung by a hand that's moving, and that way" (
  spin: RotorSpeed,
  speed: HandSpeed,
  tenths: DragTenths,
) {
  seconds = F64(tenths) / 10.0
  for rate in [F64(speed) / 10.0, F64(speed) / 100.0, 0.0] {
    var world = spinning_at(F64(spin) / 10.0)
    var drag = take_blade(edit world)
    _ = drag.turn(edit world, rate * seconds, seconds)
    drag.let_go(edit world)
    if world.hand.fling is some(fling) { expect rate.abs() > 0.4 and fling.spin * rate > 0.0 }
  }
}

test "from rest, a rotor never turns against a brisk hand, and is flung when that lets go" (
  speed: HandSpeed,
  tenths: DragTenths,
) {
  direction = if speed < 0 { -1.0 } else { 1.0 }
  rate = direction * 2.0 + F64(speed) / 10.0
  seconds = F64(tenths) / 10.0
  var world = spinning_at(0.0)
  var drag = take_blade(edit world)
  frames = drag.turn(edit world, rate * seconds, seconds)
  drag.let_go(edit world)
  expect frames.all(frame => frame.turbine.rotor.spin * rate > 0.0)
  expect world.hand.fling is some(fling) and fling.spin * rate > 0.0
}

// A gesture lasts for up to half a second, in a `Drag`'s ticks.
type Ticks = Int where 1 <= it <= 60
type Gesture = sweep(HandSpeed, Ticks) | creep(HandSpeed, Ticks) | rest(Ticks)

// This is in radians a second.
fn Gesture.rate_and_ticks(self) -> (F64, Ticks) {
  match self {
    :sweep(speed, ticks) => (F64(speed) / 10.0, ticks)
    :creep(speed, ticks) => (F64(speed) / 200.0, ticks)
    :rest(ticks) => (0.0, ticks)
  }
}

// Takes a blade, makes the gestures and lets go. Returns the hand's rate at each tick.
fn perform(edit world: World, gestures: [Gesture], pace: Pace) -> List<F64> {
  var drag = take_blade(edit world, pace: pace), rates = List<F64>()
  for gesture in gestures {
    (rate, ticks) = gesture.rate_and_ticks()
    seconds = F64(ticks) / 120.0
    if rate == 0.0 {
      drag.rest(edit world, seconds)
    } else {
      _ = drag.turn(edit world, rate * seconds, seconds)
    }

    rates.grow_by(ticks, rate)
  }

  drag.let_go(edit world)
  rates
}

test "whatever the hand did before, and at any pace, a fling goes the way that it last moved" (
  spin: RotorSpeed,
  gestures: List<Gesture>,
  pace: Pace,
) {
  for count in 0..=min(gestures.size, 6) {
    var world = spinning_at(F64(spin) / 10.0)
    rates = perform(edit world, gestures[..count], pace)
    last_quarter = rates[max(rates.size - 30, 0)..]
    if world.hand.fling is some(fling) {
      expect last_quarter.last_where(rate => rate != 0.0) is some(rate) and fling.spin * rate > 0.0
    }
  }
}

// How much faster the rotor spins in `direction` than `other`'s does, over the next half second.
fn gains_over(take world: World, take other: World, direction: F64) -> List<F64> {
  unflung = film(edit other, 0.5)
  var gains = List<F64>()
  for i, frame in film(edit world, 0.5) {
    gains.push(direction * (frame.turbine.rotor.spin - unflung[i].turbine.rotor.spin))
  }

  gains
}

test "a flick speeds up a rotor that's slower than the hand, and holds back none" (
  spin: RotorSpeed,
  gestures: List<Gesture>,
  speed: HandSpeed,
  pace: Pace,
) {
  // It ends with at least 11°, in anything from a twentieth of a second to a quarter.
  direction = if speed < 0 { -1.0 } else { 1.0 }
  flick = if speed < 0 { min(speed, -10) } else { max(speed, 10) }
  ticks = max(240 / flick.abs(), 6)
  for count in 0..=min(gestures.size, 3) {
    var world = spinning_at(F64(spin) / 10.0)
    _ = perform(edit world, gestures[..count] + [:sweep(flick, ticks)], pace)
    var dropped = copy world
    dropped.hand = Hand()
    gains = gains_over(world, dropped, direction)
    expect gains.all(gain => gain >= 0.0)

    // The worst gust in the worst gale can't drive the rotor to 5.6.
    if direction * world.turbine.rotor.spin < min(F64(flick.abs()) / 10.0 - 0.1, 5.6) {
      expect gains.all(gain => gain > 0.0)
    }
  }
}

test "a fling by button holds back no rotor, however fast it's going" (spin: RotorSpeed) {
  direction = each(1.0, -1.0)
  unflung = spinning_at(F64(spin) / 10.0)
  var world = copy unflung
  world.hand.fling_rotor(direction, world.turbine)
  expect gains_over(world, unflung, direction).all(gain => gain >= 0.0)
}

test "a flick that's interrupted isn't followed through" {
  var world = World()
  _ = wheel(edit world, 1.0, 0.15)
  world.hand.drop()
  expect world.hand.push(world.turbine) == Push {}
}

test "taking her tail wakes her, and pulling it hard tears her off" {
  var world = World()
  grab(edit world, world.figure.tail.tip())
  expect not is_torn_off(film(edit world, 1.0)) and not world.wyvern.is_asleep()

  world.hand.move_to(xy(-22.0, -26.0), world.turbine, 1.0)
  expect is_torn_off(film(edit world, 1.0))

  // She can't land until it's let go, and it stays in the hand.
  expect film(edit world, 15.0).all(frame => frame.wyvern.activity.goal() is none)
  expect world.figure.tail.tip().distance_to(world.hand.position) < 0.6
  world.hand.release(world.turbine, 17.0)
  expect film(edit world, 15.0).any(frame => frame.wyvern.feet.is_touching())
}

test "one tug reverses the rotor, and three at once tear her off" {
  var world = World()
  world.hand.tug_tail()
  frames = film(edit world, 1.0)
  expect not is_torn_off(frames) and world.turbine.rotor.spin < -0.3
  expect world.hand.tail_pull(world.wyvern.body, world.figure) is none

  world = World()
  for _ in 0..3 { world.hand.tug_tail() }
  expect is_torn_off(film(edit world, 1.0))
}

test "a tower that's pulled over and let go swings back past upright" {
  var world = World()
  grab(edit world, xy(0.0, -6.0))
  world.hand.move_to(xy(4.0, -6.0), world.turbine, 0.0)
  _ = film(edit world, 3.0)
  expect world.turbine.tower.offset > 1.5
  world.hand.release(world.turbine, 3.0)
  expect film(edit world, 2.0).any(frame => frame.turbine.tower.offset < -1.0)
}

test "she rides out the jolt of a gentle fling on both feet" {
  var world = World()
  world.hand.fling_rotor(1.0, world.turbine)
  frames = film(edit world, 0.8)
  expect frames.any(frame => frame.wyvern.feet.force.length() > feet.grip_per_foot)
  expect frames.all(frame => frame.wyvern.feet.loads().size == 2)
}

test "in a gale with a gust, Fling forward never leaves the rotor slower than it would have been" {
  var world = World()
  world.wind.setting = 24
  _ = film(edit world, 12.0)
  world.wind.call_gust()
  _ = film(edit world, 2.0)
  var left_alone = copy world
  world.hand.fling_rotor(1.0, world.turbine)
  unflung = film(edit left_alone, 1.1)
  for i, frame in film(edit world, 1.1) {
    expect frame.turbine.rotor.spin >= unflung[i].turbine.rotor.spin
  }
}

test "a held rotor doesn't shake itself apart, even with her on a tip" {
  var world = asleep_on_tip()
  _ = wheel(edit world, -0.4, 2.0)
  expect not is_torn_off(film(edit world, 10.0))
  expect film(edit world, 3.0).all(frame => frame.turbine.tower.speed.abs() < 0.5)
}

test "on a tip that's slowly lifted out of level, she hangs and then lets go of her own accord" {
  var world = asleep_on_tip()
  frames = wheel(edit world, 0.7, 8.0) + film(edit world, 2.0)
  expect frames.any(frame => frame.wyvern.activity == :falling(:gave_up))
    and not is_torn_off(frames)
}

test "a tug has her tail for 0.9 seconds, whatever else the hand does meanwhile" {
  var world = World()
  world.hand.tug_tail()
  var frames = film(edit world, 0.3)
  grab(edit world, xy(0.0, -5.0))
  frames.append(film(edit world, 0.3))
  world.hand.release(world.turbine, 0.3)
  frames.append(film(edit world, 0.6))

  // Rounding decides the 108th step, which ends at exactly 0.9 seconds.
  expect frames[..107].all(frame => frame.surroundings().tail_pull is not none)
  expect frames[108..].all(frame => frame.surroundings().tail_pull is none)
}

test "three tugs tear her off even with a hand resting on her tail, whichever came first" {
  is_hand_first = each(true, false)
  var world = World()
  if is_hand_first { grab(edit world, world.figure.tail.tip()) }
  for _ in 0..3 { world.hand.tug_tail() }
  if not is_hand_first { grab(edit world, world.figure.tail.tip()) }
  expect is_torn_off(film(edit world, 0.9))
}

test "a tug adds 10 kN to a hand that's hauling on her tail, up to 30 kN in all" {
  (meters, newtons) = each((1.0, 16000.0), (4.0, 30000.0))
  var world = World()
  grab(edit world, world.figure.position)

  // Her trunk has 3.2 m of slack, and this is the way that a tug pulls.
  way = xy(-0.6, 0.8)
  world.hand.move_to(world.figure.position + way * (3.2 + meters), world.turbine, 0.0)
  world.hand.tug_tail()
  expect world.surroundings().tail_pull is some(pull) and pull.distance_to(way * newtons) < 0.001
}

test "a tap on a blade or the tower is no tug" {
  var world = World()
  grab(edit world, each(on_blade(world), xy(0.0, -5.0)))
  expect world.hand.hold is not none
  world.hand.release(world.turbine, 0.0)
  expect world.surroundings().tail_pull is none
}

test "catching a blade ends a fling" {
  var world = World()
  world.hand.fling_rotor(1.0, world.turbine)
  take_blade(edit world).let_go(edit world)
  expect world.hand.push(world.turbine) == Push {}
}
