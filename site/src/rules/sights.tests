// Each of these follows a sight's own tip.
import ./game { Move }
import ./readings { rpm }
import ./vector { xy }
import ./visitor { Deed, Scene, wheel }
import ./world { film, film_after, leaning_by }

data Visit { world: World = World(), spotter: Spotter = Spotter(), seen: Set<Sight> = Set() }

Visit is Scene {
  fn frame(self) -> World { @world }
  fn make(edit self, move: Move) { @world.make(move) }
  fn pass_step(edit self) {
    @world.step()
    @spotter.observe(@world)
    for sight in Sight.all {
      if @spotter.sees(sight, @world) { @seen.add(sight) }
    }
  }
}

fn Visit.watch(edit self, seconds: F64) {
  for _ in 0..(120.0 * seconds).round().to_int_clamped() { @pass_step() }
}

test "nothing is ticked off for a visitor who only watches her sleep" {
  var visit = Visit {}
  visit.watch(12.0)
  expect visit.seen.is_empty()
}

test "hauled off, she lands and stalls the rotor, but the hauling isn't her reversing it" {
  var visit = Visit {}
  for _ in 0..3 { visit.world.hand.tug_tail() }
  visit.watch(3.0)
  expect visit.seen == Set.of([Sight.shaken_loose])
  visit.watch(40.0)
  expect visit.seen.has(:stalled)
}

test "flung off at 1 second in the usual breeze, she stalls the rotor at 17.29" {
  var visit = Visit {}
  visit.watch(1.0)
  visit.world.hand.fling_rotor(1.0, visit.world.turbine)
  visit.watch(16.28)
  expect not visit.seen.has(:stalled)
  visit.watch(0.01)
  expect visit.seen.has(:stalled)
}

// The rotor's speed after each step of the next `seconds`.
fn Visit.rpms(edit self, seconds: Int) -> List<F64> {
  var rpms = List<F64>()
  for _ in 0..120 * seconds {
    @pass_step()
    rpms.push(rpm(@world.turbine.rotor).round())
  }

  rpms
}

test "a stop in a calm earns nothing, but she stalls the rotor at 71.22 once it has run again" {
  var visit = Visit {}
  visit.watch(1.0)
  visit.make(:fling(1.0))
  visit.watch(11.0)
  visit.make(:set_wind(0))
  visit.watch(48.0)
  expect visit.world.turbine.rotor.spin == 0.0
  visit.make(:set_wind(8))
  expect visit.rpms(11).max() == 8.0
  visit.watch(0.2)
  expect not visit.seen.has(:stalled)
  visit.watch(0.04)
  expect visit.seen.has(:stalled)
}

test "she rides out a fling back to 19 rpm, and that isn't her reversing the rotor" {
  var visit = Visit {}
  visit.watch(1.0)
  visit.make(:fling(-1.0))
  expect visit.rpms(19).min() == -19.0 and visit.seen.is_empty()
}

// She seldom stalls the rotor in a wind that's any stronger.
type Setting = Int where 0 <= it <= 14
type Seconds = Int where 1 <= it <= 15

test "however the wind is changed, a stall is seen just as she stops the rotor, in 4 m/s or more" (
  winds: [(Setting, Seconds); 4],
) {
  set_time_limit(120s)
  var visit = Visit {}
  visit.watch(1.0)
  visit.world.hand.fling_rotor(1.0, visit.world.turbine)
  visit.watch(11.0)
  expect not visit.world.wyvern.feet.is_touching()

  // The rotor's speed as she last came aboard, and its fastest since it last stopped.
  var boarded_at = 0.0, fastest = 0.0
  for (setting, seconds) in winds {
    visit.world.wind.setting = setting
    for frame in film(edit visit.world, F64(seconds)) {
      visit.spotter.observe(frame)
      spin = frame.turbine.rotor.spin
      if not frame.wyvern.feet.is_touching() { boarded_at = spin }
      is_stall = spin <= 0.0 and fastest > 0.5 and boarded_at > 0.5 and frame.wind.setting >= 4
      expect visit.spotter.sees(:stalled, frame) == is_stall
      fastest = if spin <= 0.0 { 0.0 } else { max(fastest, spin) }
    }
  }
}

test "dropping the wind lets her reverse the rotor" {
  var visit = Visit {}
  visit.world.wind.setting = 0
  visit.watch(5.0)
  expect visit.seen == Set.of([Sight.reversed])
}

test "a strong wind soon leaves her dangling" {
  var visit = Visit {}
  visit.world.wind.setting = each(12, 13, 14)
  var later = copy visit.world
  visit.watch(7.0)
  expect visit.seen.has(:dangling)

  // She swings right down, too.
  expect film(edit later, 7.0).any(
    frame => frame.wyvern.activity is :hanging(perch)
      and frame.wyvern.body.position.y > frame.turbine.position_of(perch).y + 1.5
  )
}

test "the tower can be dragged far enough either way, but a small pull isn't enough" {
  pull = each(-10.0, 2.0, 10.0)
  var visit = Visit {}
  visit.world.hand.grab(xy(0.0, -6.0), visit.world.turbine, visit.world.figure)
  visit.world.hand.move_to(xy(pull, -6.0), visit.world.turbine, 0.0)
  visit.watch(3.0)
  expect visit.seen.has(:tower_bent) == (pull != 2.0)
}

test "wheeled round gently, she rides the whole way" {
  var visit = Visit {}
  _ = wheel(edit visit, each(1.1, -1.1) * tau, each(8.0, 12.0))
  expect visit.seen.has(:full_circle)
}

test "most of a circle isn't a full one" {
  var visit = Visit {}
  _ = wheel(edit visit, 0.9 * tau, 10.0)
  expect visit.world.wyvern.feet.is_touching() and not visit.seen.has(:full_circle)
}

test "a gale lights the village, and she only sleeps through its start if the rotor is held" {
  is_held = each(true, false)
  var visit = Visit {}
  visit.world.wind.setting = 17
  if is_held { _ = wheel(edit visit, 0.0, 10.0) } else { visit.watch(10.0) }
  expect visit.seen.has(:gale_nap) == is_held and visit.seen.has(:village_lit) != is_held
}

test "a nap in a gale counts with no hand on the rotor, so a keyboard alone can earn it" {
  var visit = Visit {}
  visit.watch(each(0.0, 5.0))
  visit.world.wind.setting = 17
  for _ in 0..300 { visit.watch(1.0) }
  expect visit.seen.has(:gale_nap)
}

test "a hang counts even if she hauls herself up before she has swung right down" {
  var visit = Visit {}
  visit.watch(9.0)
  visit.world.wind.setting = 12
  visit.watch(30.0)
  expect visit.seen.has(:dangling)
}

test "the tower and the village count as soon as the readings show 2.5 m and 30 kW" {
  // These show as 2.4 m and 29 kW, and then as 2.5 m and 30 kW.
  (meters, kilowatts, is_seen) = each((2.44, 29.4, false), (2.46, 29.6, true))
  world = leaning_by(meters, (kilowatts / 14.0).sqrt())
  expect Spotter().sees(each(Sight.tower_bent, Sight.village_lit), world) == is_seen
}

// A figure as the readings print it.
fn reading(value: F64, places: Int) -> F64 {
  value.to_fixed(places).to_float() else panic("{value} isn't a number")
}

test "whatever is done to her, the list agrees with what the page shows" (
  script: List<(Deed, u8)>,
) {
  set_time_limit(120s)
  var world = World(), spotter = Spotter(), gale_steps = 0
  for (deed, pause) in script {
    for frame in film_after(edit world, deed, pause) {
      spotter.observe(frame)
      expect spotter.sees(:dangling, frame) == (frame.wyvern.activity is :hanging(_))
      expect spotter.sees(:tower_bent, frame)
        == (reading(frame.turbine.tower.offset.abs(), 1) >= 2.5)
      expect spotter.sees(:village_lit, frame)
        == (reading(frame.turbine.rotor.kilowatts(), 0) >= 30.0)

      // A gale that has only just risen may not have woken her yet, and that's no nap.
      gale_steps = if frame.wind.steady > 16.9 { gale_steps + 1 } else { 0 }
      if gale_steps > 240 {
        expect spotter.sees(:gale_nap, frame) == frame.wyvern.is_asleep()
      }

      if gale_steps < 240 { expect not spotter.sees(:gale_nap, frame) }
    }
  }
}
