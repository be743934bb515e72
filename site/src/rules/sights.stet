// Things to try to see, and how each is recognized.
import json { Json }
import math { tau }
import ./clock { step_seconds }
import ./cottages { cottage_count, lit_cottages }
import ./readings { sway }
import ./wind { gale }
import ./world { World }

pub table Sight | title: Str                           | tip: Str {
  shaken_loose  | "Shake her loose"                    | "Flick a blade hard, or haul on her tail."
  stalled       | "Let her stall the rotor"            | "Once she's off, leave her to land in a breeze."
  reversed      | "Let her reverse it"                 | "Drop the wind while she's far out on a blade."
  dangling      | "Hang her by one foot"               | "Raise the wind to 12 m/s while she's asleep."
  tower_bent    | "Bend the tower 2.5 meters"          | "You can drag the tower itself."
  full_circle   | "Turn a full circle with her aboard" | "Wheel the rotor round gently."
  village_lit   | "Light the whole village"            | "Ten cottages need 30 kW."
  gale_nap      | "Get her to sleep in a gale"         | "Hold the rotor still, or be patient at 17 m/s."
}

pub Sight is Json

// A gale that has only just risen may not have woken her yet.
const shortest_gale_seconds = 2.0

// A rotor that's faster than this, in radians a second, is running and not just creeping.
const running_spin = 0.5

// Watches the world, and remembers as much of the past as it takes to recognize a sight.
pub type Spotter {
  // How far the rotor has turned since she last took hold of it.
  carried_angle: F64 = 0.0,
  // Whether the rotor was running when she came aboard, and no hand has helped her to slow it.
  is_braking_alone: Bool = false,
  // Whether the rotor has run since it last stopped, and whether such a run ended in this step.
  has_run: Bool = false,
  has_just_stopped: Bool = false,
  // Whether a hand has moved the rotor or her tail since the rotor was last still.
  is_meddled_with: Bool = false,
  // How long it has been blowing a gale.
  gale_seconds: F64 = 0.0,
}

pub fn Spotter.new() -> Spotter { Spotter {} }

// This is called once after each of the world's steps.
pub fn Spotter.observe(edit self, world: World) {
  is_gale = world.wind.steady > F64(gale) - 0.1
  @gale_seconds = if is_gale { @gale_seconds + step_seconds } else { 0.0 }

  spin = world.turbine.rotor.spin
  @has_just_stopped = @has_run and spin <= 0.0
  @has_run = spin > running_spin or (@has_run and spin > 0.0)
  if world.wyvern.feet.is_touching() {
    @carried_angle += spin * step_seconds
  } else {
    @carried_angle = 0.0
    @is_braking_alone = spin > running_spin
  }

  if world.hand.push(world.turbine).torque != 0.0 or world.surroundings().tail_pull is not none {
    @is_meddled_with = true
    @is_braking_alone = false
  } else if spin.abs() < 0.05 {
    @is_meddled_with = false
  }
}

pub fn Spotter.sees(self, sight: Sight, world: World) -> Bool {
  wyvern = world.wyvern
  rotor = world.turbine.rotor
  match sight {
    :shaken_loose => wyvern.activity == :falling(:torn_off)
    :stalled => @is_braking_alone and @has_just_stopped and world.wind.setting >= 4
    :reversed => not @is_meddled_with and rotor.spin < -0.3
    :dangling => wyvern.activity is :hanging(_)
    :tower_bent => sway(world.turbine) >= 2.5
    :full_circle => @carried_angle.abs() >= tau
    :village_lit => lit_cottages(rotor) == cottage_count
    :gale_nap => wyvern.is_asleep() and @gale_seconds >= shortest_gale_seconds
  }
}

spec fn Spotter.after(self, world: World) -> Spotter {
  var later = copy self
  later.observe(world)
  later
}

// A stall is only ever seen in the very step that the rotor stops in, with the wind then set to
// 4 m/s or more.
pub proof fn a_stall_is_seen_as_it_happens(spotter: Spotter, before: World, now: World) {
  claim if spotter.after(before).after(now).sees(:stalled, now) {
    before.turbine.rotor.spin > 0.0 and now.turbine.rotor.spin <= 0.0 and now.wind.setting >= 4
  }
}
