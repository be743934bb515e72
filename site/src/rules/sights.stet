// Things to try to see, and how each is recognized.
import json { Json }
import math { tau }
import ./clock { step_seconds }
import ./cottages { cottage_count, lit_cottages }
import ./readings { sway }
import ./wind { gale }
import ./world { World }

pub table Sight | title: Str                           | tip: Str {
  shaken_loose  | "Shake her loose"                    | "Flick a blade hard, or haul on her tail."
  stalled       | "Let her stall the rotor"            | "Once she's off, leave her to land in a breeze."
  reversed      | "Let her reverse it"                 | "Drop the wind while she's far out on a blade."
  dangling      | "Hang her by one foot"               | "Raise the wind to 12 m/s while she's asleep."
  tower_bent    | "Bend the tower 2.5 meters"          | "You can drag the tower itself."
  full_circle   | "Turn a full circle with her aboard" | "Wheel the rotor round gently."
  village_lit   | "Light the whole village"            | "Ten cottages need 30 kW."
  gale_nap      | "Get her to sleep in a gale"         | "Hold the rotor still, or be patient at 17 m/s."
}

pub Sight is Json

// A gale that has only just risen may not have woken her yet.
const shortest_gale_seconds = 2.0

// A rotor that's faster than this, in radians a second, is running and not just creeping.
const running_spin = 0.5

// A run begins when the rotor passes `running_spin`, and lasts until it stops.
type Run = idle | running | just_stopped

fn Run.after(self, spin: F64) -> Run {
  if spin > running_spin or (self == :running and spin > 0.0) { return :running }
  if self == :running and spin <= 0.0 { :just_stopped } else { :idle }
}

// She stalls the rotor by braking it alone until its run ends, in a wind of 4 m/s or more.
type Stall {
  run: Run = :idle,
  // Whether the rotor was running when she came aboard, and no hand has helped her to slow it.
  is_braking_alone: Bool = false,
}

fn Stall.observe(edit self, world: World, is_hand_at_work: Bool) {
  spin = world.turbine.rotor.spin
  @run = @run.after(spin)
  if is_hand_at_work {
    @is_braking_alone = false
  } else if not world.wyvern.feet.is_touching() {
    @is_braking_alone = spin > running_spin
  }
}

fn Stall.is_seen(self, world: World) -> Bool {
  @is_braking_alone and @run == :just_stopped and world.wind.setting >= 4
}

// Watches the world. Four of the sights depend on the past, and each has one field here.
pub type Spotter {
  stall: Stall = Stall {},
  // For a reversal: whether a hand has been at work since the rotor was last still.
  is_meddled_with: Bool = false,
  // For a full circle: how far the rotor has turned since she last took hold of it.
  carried_angle: F64 = 0.0,
  // For a nap in a gale: how long it has been blowing one.
  gale_seconds: F64 = 0.0,
}

pub fn Spotter.new() -> Spotter { Spotter {} }

// This is called once after each of the world's steps.
pub fn Spotter.observe(edit self, world: World) {
  spin = world.turbine.rotor.spin
  is_hand_at_work =
    world.hand.push(world.turbine).torque != 0.0 or world.surroundings().tail_pull is not none
  is_still = spin.abs() < 0.05
  is_aboard = world.wyvern.feet.is_touching()
  is_gale = world.wind.steady > F64(gale) - 0.1

  @stall.observe(world, is_hand_at_work)
  @is_meddled_with = is_hand_at_work or (@is_meddled_with and not is_still)
  @carried_angle = if is_aboard { @carried_angle + spin * step_seconds } else { 0.0 }
  @gale_seconds = if is_gale { @gale_seconds + step_seconds } else { 0.0 }
}

pub fn Spotter.sees(self, sight: Sight, world: World) -> Bool {
  wyvern = world.wyvern
  rotor = world.turbine.rotor
  match sight {
    :shaken_loose => wyvern.activity == :falling(:torn_off)
    :stalled => @stall.is_seen(world)
    :reversed => not @is_meddled_with and rotor.spin < -0.3
    :dangling => wyvern.activity is :hanging(_)
    :tower_bent => sway(world.turbine) >= 2.5
    :full_circle => @carried_angle.abs() >= tau
    :village_lit => lit_cottages(rotor) == cottage_count
    :gale_nap => wyvern.is_asleep() and @gale_seconds >= shortest_gale_seconds
  }
}

spec fn Spotter.after(self, world: World) -> Spotter {
  var later = copy self
  later.observe(world)
  later
}

// A stall is only ever seen in the very step that the rotor stops in, with the wind then set to
// 4 m/s or more.
pub proof fn a_stall_is_seen_as_it_happens(spotter: Spotter, before: World, now: World) {
  claim if spotter.after(before).after(now).sees(:stalled, now) {
    before.turbine.rotor.spin > 0.0 and now.turbine.rotor.spin <= 0.0 and now.wind.setting >= 4
  }
}
