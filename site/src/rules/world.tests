import ./body
import ./forecast
import ./vector { xy }
import ./visitor { Deed, Scene, move_for }
import ./wind { WindSpeed }

// The world after each step of the next `seconds`.
pub fn film(edit world: World, seconds: F64) -> List<World> {
  var frames = List<World>()
  for _ in 0..(seconds / step_seconds).round().to_int_clamped() {
    world.step()
    frames.push(world)
  }

  frames
}

fn in_wind(setting: WindSpeed) -> World {
  var world = World()
  world.wind.setting = setting
  world
}

pub fn asleep_on_tip() -> World {
  var world = World()
  world.wyvern = Wyvern.asleep_on(Perch { blade: 0, rung: 6 }, world.turbine)
  world
}

// She's far away, and the rotor is turning freely.
pub fn spinning_at(spin: F64) -> World {
  var world = World()
  world.turbine.rotor.spin = spin
  world.wyvern = Wyvern { body: body.Motion { position: xy(-40.0, -30.0) } }
  world.figure = Figure(world.wyvern, world.surroundings())
  world
}

pub fn leaning_by(meters: F64, spin: F64) -> World {
  var world = spinning_at(spin)
  world.turbine.tower.offset = meters
  world
}

// She has just been thrown off a rotor that's spinning hard.
fn thrown_off(setting: WindSpeed) -> World {
  var world = in_wind(setting)
  world.turbine.rotor.spin = 4.0
  expect film(edit world, 0.5).any(frame => frame.wyvern.activity == :falling(:torn_off))
  world
}

test "left alone she sleeps, and her weight stalls a rotor that the wind would turn" {
  var world = World()
  expect film(edit world, 10.0)
    .all(frame => frame.wyvern.is_asleep() and frame.turbine.rotor.spin == 0.0)
  expect world.wyvern.feet.force.y.is_near(3920.0, 50.0)
}

test "when the wind drops she reverses the rotor, clambers inward and sleeps again" {
  var world = in_wind(0)
  frames = film(edit world, 15.0)
  expect frames.any(frame => frame.turbine.rotor.spin < -0.4)
  expect frames.all(frame => frame.wyvern.feet.is_touching())
  expect world.wyvern.is_asleep() and world.wyvern.feet.left?.rung == 0
}

test "a gale leaves her hanging by one foot, and then tears her off" {
  var world = in_wind(20)
  frames = film(edit world, 6.0)
  hung = frames.find_where(frame => frame.wyvern.activity is :hanging(_)) else panic("never hung")
  expect frames[hung].wyvern.feet.loads().size == 1
  expect frames[hung..].any(frame => frame.wyvern.activity == :falling(:torn_off))
}

test "once she's off, she circles back and stalls the rotor again" {
  var world = thrown_off(each(0, 4, 8, 10, 12))
  frames = film(edit world, 100.0)
  expect frames.any(frame => frame.wyvern.activity == :circling)
  expect frames.any(frame => frame.wyvern.is_asleep() and frame.turbine.rotor.spin == 0.0)
}

test "her half-open wings pass a gust on to her perch" {
  // The turbine is kept still here, so the whole of 0.6 × 12 m² × (20 m/s)² reaches her feet.
  var wyvern = World().wyvern
  gusty = Surroundings { turbine: World().turbine, wind: Wind { steady: 20.0 } }
  for _ in 0..600 { wyvern.advance(gusty, step_seconds) }
  expect wyvern.feet.force.distance_to(xy(2880.0, 3920.0)) < 1.0
}

test "a perch that she expects to stay level does, if no gust comes" {
  var world = thrown_off(each(0, 3, 6, 8, 10))
  var checked = 0
  for _ in 0..40 {
    // This holds the wind's clock short of its next gust.
    world.wind.seconds = 0.0
    _ = film(edit world, 1.0)
    :resting(here) = world.wyvern.activity else continue
    outlook = world.wyvern.outlook(world.surroundings())
    if not forecast.is_level(outlook.rotor, here) { continue }
    if outlook.level_tenths(here) < forecast.horizon_tenths { continue }

    var future = copy world
    expect film(edit future, 6.0).all(frame => forecast.is_level(frame.turbine.rotor, here))
    checked += 1
  }

  expect checked > 10
}

fn World.suffer(edit self, deed: Deed) { @make(move_for(self, deed)) }

pub fn film_after(edit world: World, deed: Deed, hundredths: u8) -> List<World> {
  world.suffer(deed)
  film(edit world, F64(hundredths) / 100.0)
}

// Each of these is also false of a number that has become NaN.
fn expect_no_harm(world: World) {
  for load in world.wyvern.feet.loads() {
    // A foot never holds a perch that her leg couldn't stretch to, or more than it can bear.
    expect world.turbine.position_of(load.perch).distance_to(world.wyvern.body.position) < 4.5
    expect load.force.length() <= 12000.0
  }

  expect world.wyvern.body.position.y < 0.0 and world.figure.tail.tip().length() < 200.0
  expect world.turbine.rotor.spin.abs() < 7.0 and world.turbine.tower.offset.abs() < 7.0
  expect world.turbine.blades.all(blade => blade.offset.abs() < 5.0)
}

test "whatever is done to her, nothing breaks, and she goes back to sleep in the end" (
  script: List<(Deed, u8)>,
) {
  set_time_limit(120s)
  var world = World()
  for (deed, pause) in script {
    for frame in film_after(edit world, deed, pause) { expect_no_harm(frame) }
  }

  world.suffer(:release)
  world.suffer(:set_wind(5))
  var seconds = 0
  while not world.wyvern.is_asleep() {
    expect seconds < 90
    for frame in film(edit world, 1.0) { expect_no_harm(frame) }
    seconds += 1
  }
}

test "in a stride, her right foot goes ahead while her left holds, and then her left follows" {
  var world = in_wind(0)
  var footings = List<(Int?, Int?)>()
  for frame in film(edit world, 4.5) {
    footing = (frame.wyvern.feet.left?.rung, frame.wyvern.feet.right?.rung)
    if footings.last() != footing { footings.push(footing) }
  }

  expect footings[..5]
    == [(some(3), some(3)), (some(3), none), (some(3), some(2)), (none, some(2)), (some(2), none)]
}

test "if her perch isn't there when she comes to land, she goes round again" {
  var world = World()
  world.wyvern = Wyvern {
    body: body.Motion {
      position: world.turbine.position_of(Perch { blade: 0, rung: 3 }) - xy(0.0, 3.0),
    },
    activity: :landing(Perch { blade: 0, rung: 3 }),
    seconds: forecast.landing_seconds,
  }

  world.step()
  expect world.wyvern.activity == :circling
}

// At 13 seconds, a second into her landing after a fling at 2.
fn swooping_in() -> World {
  var world = World()
  _ = film(edit world, 2.0)
  world.suffer(:fling(true))
  _ = film(edit world, 11.0)
  expect world.wyvern.activity is :landing(_)
  world
}

// How fast each perch that she catches in the next `seconds` is moving as she takes hold.
fn catch_speeds(edit world: World, seconds: F64) -> List<F64> {
  var speeds = List<F64>()
  for _ in 0..(seconds / step_seconds).round().to_int_clamped() {
    was_flying = not world.wyvern.feet.is_touching()
    spin = world.turbine.rotor.spin
    world.step()
    if was_flying and world.wyvern.feet.loads().first() is some(load) {
      speeds.push(spin.abs() * load.perch.radius())
    }
  }

  speeds
}

test "flung once, she lands at 14 seconds" {
  var world = swooping_in()
  expect catch_speeds(edit world, 0.9).is_empty()
  expect catch_speeds(edit world, 0.1) is [speed] and speed.is_near(7.7, 0.1)
}

test "a second fling makes her miss, and she lands later" {
  var world = swooping_in()
  world.suffer(:fling(true))
  expect catch_speeds(edit world, 1.0).is_empty()
  expect world.wyvern.activity == :circling
  expect catch_speeds(edit world, 15.0) is [speed] and speed <= 13.0
}

test "she catches a perch at exactly 13 m/s either way, and the turbine feels nothing of a miss" {
  speed = each(13.0, -13.0, 13.001, -13.001)
  perch = Perch { blade: 0, rung: 4 }
  var world = World()
  world.turbine.rotor.spin = speed / perch.radius()
  expect world.turbine.rotor.spin * perch.radius() == speed
  world.wyvern = Wyvern {
    body: body.Motion {
      position: world.turbine.position_of(perch) - xy(0.0, 1.9),
      velocity: world.turbine.velocity_of(perch),
    },
    activity: :landing(perch),
    seconds: forecast.landing_seconds,
  }

  var without_her = copy world
  without_her.wyvern.activity = :circling
  without_her.step()
  world.step()
  is_caught = speed.abs() == 13.0
  expect world.wyvern.feet.is_touching() == is_caught
  expect (world.turbine == without_her.turbine) != is_caught
}

test "in five minutes of strong wind she catches nothing too fast, and still lands and sleeps" {
  set_time_limit(120s)
  var world = in_wind(each(11, 12, 15, 16))
  var has_landed = false, has_slept_since = false
  for _ in 0..600 {
    for speed in catch_speeds(edit world, 0.5) {
      expect speed <= 13.0
      has_landed = true
    }

    if has_landed and world.wyvern.is_asleep() { has_slept_since = true }
  }

  expect has_slept_since
}

test "a hand on her tail breaks off a landing, and she doesn't land while it's held" {
  var world = swooping_in()
  world.suffer(:grab_tail)
  expect film(edit world, 20.0).all(frame => frame.wyvern.activity == :circling)
}

// At 4 seconds, in the middle of her first stride after a gust at 2.
fn in_mid_stride() -> World {
  var world = World()
  _ = film(edit world, 2.0)
  world.suffer(:gust)
  _ = film(edit world, 2.0)
  expect world.wyvern.activity is :clambering(_)
  world
}

test "with her tail held she finishes her stride, and begins no other until it's free" {
  var world = in_mid_stride()
  stride = world.wyvern.activity
  end = Perch { blade: 0, rung: 2 }
  world.suffer(:grab_tail)
  expect film(edit world, 0.45).all(frame => frame.wyvern.activity == stride)
  _ = film(edit world, 0.05)
  expect film(edit world, 4.5).all(frame => frame.wyvern.activity == :resting(end))

  world.suffer(:release)
  world.suffer(:set_wind(5))
  expect film(edit world, 1.0)
    .any(frame => frame.wyvern.activity is :clambering(next) and next.from == end)
  expect film(edit world, 89.0).any(frame => frame.wyvern.is_asleep())
}

test "a tug or a tap keeps her from her next stride for as long as it lasts" {
  var world = in_mid_stride()
  _ = film(edit world, 0.45)
  for deed in each([Deed.tug][..], [Deed.grab_tail, :end_a_tap][..]) { world.suffer(deed) }

  _ = film(edit world, 0.05)
  expect film(edit world, 0.8).all(frame => frame.wyvern.activity is :resting(_))
  expect film(edit world, 2.0).any(frame => frame.wyvern.activity is :clambering(_))
}

// How many seconds the longest unbroken hang in these frames lasts.
fn longest_hang(frames: [World]) -> F64 {
  var steps = 0, longest = 0
  for frame in frames {
    steps = if frame.wyvern.activity is :hanging(_) { steps + 1 } else { 0 }
    longest = max(longest, steps)
  }

  F64(longest) * step_seconds
}

test "with her tail held in a hang, she still hauls herself back onto both feet" {
  var world = in_wind(13)
  var frames = film(edit world, 5.0)
  :hanging(perch) = world.wyvern.activity else panic("she isn't hanging")
  world.suffer(:grab_tail)
  frames.append(film(edit world, 2.1))
  expect world.wyvern.feet.left == perch and world.wyvern.feet.right == perch
  frames.append(film(edit world, 57.9))
  expect longest_hang(frames) < 4.0
}

test "with nothing level in reach, she lets go at the same moment whether or not her tail is held" {
  var alone = in_wind(0)
  alone.wind.steady = 0.0
  alone.turbine.rotor.angle = pi / 2.0
  alone.wyvern = Wyvern.asleep_on(Perch { blade: 0, rung: 6 }, alone.turbine)
  start = film(edit alone, 3.0)
  var held = copy alone
  held.suffer(:grab_tail)
  expect held.surroundings().tail_pull is not none

  frames = start + film(edit held, 3.0)
  expect 3.5 <= longest_hang(frames) < 4.0
  expect longest_hang(frames) == longest_hang(start + film(edit alone, 3.0))
  expect frames.any(frame => frame.wyvern.activity == :falling(:gave_up))
}

test "in a dead calm, her whole weight starts the rotor turning from whichever perch she's on" {
  (rung, meters) = each((1, 2.9), (3, 6.3), (6, 11.4))
  blade = each(0..3)
  var world = in_wind(0)
  world.wind.steady = 0.0
  world.turbine = Turbine { rotor: Rotor { angle: -2.0 * pi * F64(blade) / 3.0 } }
  world.wyvern = Wyvern.asleep_on(Perch { blade, rung }, world.turbine)
  world.step()
  expect world.wyvern.feet.force.distance_to(xy(0.0, 3920.0)) < 0.001
  expect world.turbine.rotor.spin.is_near((3920.0 * meters - 5800.0) / 45000.0 / 120.0, 1e-9)
}

test "whatever is done to her, the turbine bears all of her weight that isn't accelerating her" (
  script: List<(Deed, u8)>,
) {
  set_time_limit(120s)
  var world = World()
  for (deed, pause) in script {
    world.suffer(deed)
    for _ in 0..pause {
      before = copy world
      world.step()
      her = world.wyvern
      if not her.feet.is_touching() { continue }

      air = xy(world.wind.speed(), 0.0) - before.wyvern.body.velocity
      drag = air * (air.length() * (1.2 + 12.0 * her.wing_openness))
      pull = world.hand.tail_pull(before.wyvern.body, before.figure) else xy(0.0, 0.0)
      accelerating = (her.body.velocity - before.wyvern.body.velocity) * (400.0 * 120.0)
      var unborne = xy(0.0, 3920.0) + drag + pull - accelerating
      for load in her.feet.loads() { unborne -= load.force }
      expect unborne.length() < 0.001
    }
  }
}
