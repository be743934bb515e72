// What `Wyvern.advance` claims, in the order of README.md's rules for her and the turbine. `was` is
// her before a step of `seconds`, and `now` is her after it. The limits are written out, so that a
// slip in a constant can't change the claims too.
import ./choice
import ./forecast { stride_seconds }
import ./vector { Vector, xy }
import ./wings
import ./wyvern { Surroundings, Wyvern }

// 2. She lets go when the force exceeds her grip.

// She only ever leaves the turbine when she's torn off, or gives up after hanging for 3.5 seconds.
pub spec fn leaves_only_when_she_must(was: Wyvern, now: Wyvern, seconds: F64) -> Bool {
  if was.activity.base() is not none and not now.feet.is_touching() {
    now.activity == :falling(:torn_off)
      or (now.activity == :falling(:gave_up)
        and was.activity is :hanging(_)
        and not (was.seconds + seconds < 3.5))
  }
}

// 3. She picks the reachable perch predicted to stay level longest.

// Every stride and every landing that she begins is toward the perch that `pick` chose.
pub spec fn sets_out_for_her_pick(was: Wyvern, now: Wyvern, around: Surroundings) -> Bool {
  if now.activity != was.activity and now.activity.goal() is some(goal) {
    choice.pick(was.outlook(around))?.perch == goal
  }
}

// A stride starts from where she is, and brings her nearer.
pub spec fn strides_toward_it(was: Wyvern, now: Wyvern) -> Bool {
  if now.activity != was.activity and now.activity is :clambering(stride) {
    was.activity.base() is some(here) and stride.leads_on_from(here)
  }
}

// Unless she's torn off, a stride lasts its full time and no longer.
pub spec fn strides_on_time(was: Wyvern, now: Wyvern, seconds: F64) -> Bool {
  if was.activity is :clambering(stride) and stride.from != stride.to and now.feet.is_touching() {
    (now.activity != was.activity) == (was.seconds + seconds >= stride_seconds)
  }
}

pub spec fn begins_no_stride_while_clinging(was: Wyvern, now: Wyvern) -> Bool {
  if was.is_clinging() and now.activity != was.activity { now.activity is not :clambering(_) }
}

// She only comes down on the perch that she was landing on.
pub spec fn lands_on_no_other_perch(was: Wyvern, now: Wyvern) -> Bool {
  if was.activity.base() is none and now.activity.base() is some(perch) {
    was.activity == :landing(perch) and now.activity == :resting(perch)
  }
}

// 4. Her weight acts on the turbine only while she's touching it.

// She has a foot on the turbine just when she's resting, clambering or hanging.
pub spec fn touches_it_just_when_perched(now: Wyvern) -> Bool {
  now.feet.is_touching() == (now.activity.base() is not none)
}

// While she's on the turbine, nothing else holds her up. She's moved by her weight, the wind, her
// tail, and the opposite of the force that her feet put on it.
pub spec fn is_borne_by_her_feet(
  was: Wyvern,
  now: Wyvern,
  around: Surroundings,
  seconds: F64,
) -> Bool {
  if now.feet.is_touching() {
    air = xy(around.wind.speed(), 0.0) - was.body.velocity
    natural = xy(0.0, 400.0 * 9.8) + wings.drag(air, now.wing_openness)
    no_thrust = Vector {}
    pull = around.tail_pull else Vector {}
    identical(now.body, was.body.pushed(natural + no_thrust - now.feet.force + pull, seconds))
  }
}

// 5. She never takes hold from the air of a perch that's moving faster than 13 m/s.

pub spec fn catches_nothing_too_fast(was: Wyvern, now: Wyvern, around: Surroundings) -> Bool {
  if was.activity.base() is none {
    every load in now.feet.loads() {
      around.turbine.rotor.spin.abs() * load.perch.radius() <= 13.0
    }
  }
}

// With her tail free, a landing ends in a miss if her perch is too fast, and otherwise in a catch
// if she's within 2.8 meters.
pub spec fn lands_or_misses(was: Wyvern, now: Wyvern, around: Surroundings, seconds: F64) -> Bool {
  if around.tail_pull is none and was.activity is :landing(perch) {
    if not (was.seconds + seconds >= 2.0) {
      now.activity == :landing(perch)
    } else if not (around.turbine.rotor.spin.abs() * perch.radius() <= 13.0) {
      now.activity == :missed
    } else if was.body.position.distance_to(around.turbine.position_of(perch)) <= 2.8 {
      now.activity == :resting(perch) or now.activity == :falling(:torn_off)
    } else {
      now.activity == :circling
    }
  }
}

// 6. While her tail is held or tugged, she begins no stride and no landing, and doesn't land.

// She makes for no perch, except by the stride that she was already in.
pub spec fn sets_out_for_nothing(was: Wyvern, now: Wyvern, seconds: F64) -> Bool {
  if now.activity.goal() is not none {
    now.activity is :clambering(_)
      and now.activity == was.activity
      and identical(now.seconds, was.seconds + seconds)
  }
}

pub spec fn stays_in_the_air(was: Wyvern, now: Wyvern) -> Bool {
  if was.activity.base() is none { not now.feet.is_touching() }
}

pub spec fn stops_where_her_stride_ends(was: Wyvern, now: Wyvern) -> Bool {
  if was.activity is :clambering(stride) {
    now.activity == was.activity
      or now.activity == :resting(stride.to)
      or now.activity == :falling(:torn_off)
  }
}

pub spec fn stays_at_rest(was: Wyvern, now: Wyvern) -> Bool {
  if was.activity is :resting(_) {
    now.activity == was.activity or now.activity == :falling(:torn_off)
  }
}

// 7. No hang by one foot lasts 4 seconds.

// Her clock runs for the whole of a hang.
pub spec fn counts_the_whole_hang(was: Wyvern, now: Wyvern, seconds: F64) -> Bool {
  if was.activity is :hanging(_) and now.activity is :hanging(_) {
    identical(now.seconds, was.seconds + seconds)
  }
}
