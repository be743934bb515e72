// The wyvern as a whole: her mind decides where her feet go, and her feet carry her body.
import ./body { Motion, Stance }
import ./choice
import ./feet { Feet }
import ./forecast { Outlook, is_level, landing_seconds, stride_seconds }
import ./mind { Activity }
import ./perch { Perch }
import ./turbine { Turbine }
import ./vector { Vector, heading, mix, xy }
import ./wind { Wind }
import ./wings
import ./wyvern_claims as claims

// How far her middle is from her feet, in meters, before her legs give.
const standing_leg_length = 1.9
const sleeping_leg_length = 1.25
const hanging_leg_length = 2.1

// At the end of a landing, she can only grab a perch that's this close.
const grabbing_range = 2.8

// Her right foot lands this far through a stride, and then her left foot lifts.
pub const right_foot_lands = 0.45
pub const left_foot_lifts = 0.55

const thinking_seconds = 0.25
const steadying_seconds = 0.4
const falling_seconds = 0.7
const longest_haul_seconds = 1.5
const dozing_off_seconds = 3.0

// This much force on her feet wakes her, and she won't trust it to one foot.
const clinging_force = 0.7 * feet.grip_per_foot

// Everything that acts on her. `tail_pull` is none unless someone has hold of her tail.
pub data Surroundings {
  turbine: Turbine,
  wind: Wind,
  tail_pull: Vector? = none,
  is_rotor_held: Bool = false,
}

pub data Wyvern {
  body: Motion,
  feet: Feet = Feet(),
  activity: Activity = :circling,
  // How long she's been at this activity.
  seconds: F64 = 0.0,
  until_next_thought: F64 = 0.0,
  // This goes from 0 when she's wide awake to 1 when she's asleep.
  drowsiness: F64 = 0.0,
  wing_openness: F64 = wings.half_open,
  leg_length: F64 = standing_leg_length,
}

pub fn Wyvern.asleep_on(perch: Perch, turbine: Turbine) -> Wyvern {
  legs = upright_on(perch, turbine) * (sleeping_leg_length - 0.14)
  Wyvern {
    body: Motion { position: turbine.position_of(perch) + legs },
    feet: feet.holding(perch, perch, body.weight),
    activity: :resting(perch),
    drowsiness: 1.0,
    leg_length: sleeping_leg_length,
  }
}

pub fn Wyvern.is_asleep(self) -> Bool { @drowsiness >= 1.0 }

pub fn Wyvern.is_clinging(self) -> Bool { @feet.force.length() > clinging_force }

// Her next thought is never far off, and in a hang it's due before 3.9 seconds are up. The wait for
// it counts one and a half times, so that each step gains more than rounding can lose.
pub spec fn Wyvern.will_think_in_time(self) -> Bool {
  0.0 <= @until_next_thought <= steadying_seconds
    and (@activity is not :hanging(_)
      or (0.0 <= @seconds and @seconds + 1.5 * @until_next_thought <= 3.9))
}

// The same in the middle of a step, when the wait may have just run out.
spec fn Wyvern.is_thought_on_time(self) -> Bool {
  opaque
  @until_next_thought <= steadying_seconds
    and (@activity is not :hanging(_)
      or (0.0 <= @seconds
        and -0.1 <= @until_next_thought
        and @seconds + 1.5 * @until_next_thought <= 3.9))
}

// She rests on both feet, hangs by one, strides on the two ends of her stride, and otherwise grips
// nothing.
pub spec fn Wyvern.are_feet_in_place(self) -> Bool {
  (left, right) = (@feet.left, @feet.right)
  match @activity {
    :resting(perch) => left == perch and right == perch
    :hanging(perch) => left == perch and right is none
    :clambering(stride) => @feet.is_touching()
      and (left is none or left == stride.from)
      and (right is none or right == stride.to)
    else => left is none and right is none
  }
}

// How far through a stride she is, from 0 to 1.
pub fn Wyvern.stride_share(self) -> F64 { min(@seconds / stride_seconds, 1.0) }

pub fn Wyvern.outlook(self, around: Surroundings) -> Outlook {
  // She knows the rotor, the steady wind, whether a blade is held, and where she is. That's all.
  claim identical(result.rotor, around.turbine.rotor) and identical(result.wind, around.wind.steady)
  claim result.is_rotor_held == around.is_rotor_held and result.standing_on == @activity.base()

  Outlook {
    rotor: around.turbine.rotor,
    wind: around.wind.steady,
    is_rotor_held: around.is_rotor_held,
    standing_on: @activity.base(),
  }
}

// The claims are numbered as README.md's rules are, and wyvern_claims.stet spells them out.
pub fn Wyvern.advance(edit self, around: Surroundings, seconds: F64) {
  // 1. Her feet.
  claim @are_feet_in_place()

  // 2. Her grip. `move` claims what it takes to tear her off.
  claim claims.leaves_only_when_she_must(old self, self, seconds)

  // 3. Her pick.
  claim claims.sets_out_for_her_pick(old self, self, around)
  claim claims.strides_toward_it(old self, self)
  claim claims.strides_on_time(old self, self, seconds)
  claim claims.begins_no_stride_while_clinging(old self, self)
  claim claims.lands_on_no_other_perch(old self, self)

  // 4. Her weight.
  claim claims.touches_it_just_when_perched(self)
  claim claims.is_borne_by_her_feet(old self, self, around, seconds)

  // 5. The 13 m/s.
  claim claims.catches_nothing_too_fast(old self, self, around)
  claim claims.lands_or_misses(old self, self, around, seconds)

  // 6. Her held tail.
  spec is_tail_held = around.tail_pull is not none
  claim if is_tail_held { claims.sets_out_for_nothing(old self, self, seconds) }
  claim if is_tail_held { claims.stays_in_the_air(old self, self) }
  claim if is_tail_held { claims.stops_where_her_stride_ends(old self, self) }
  claim if is_tail_held { claims.stays_at_rest(old self, self) }

  // 7. Her hang. Nothing puts off the thought that ends it.
  spec was_in_time = 0.001 <= seconds <= 0.1 and (old self).will_think_in_time()
  claim claims.counts_the_whole_hang(old self, self, seconds)
  claim if was_in_time { @will_think_in_time() }
  claim if was_in_time and @activity is :hanging(_) { 0.0 <= @seconds <= 3.9 }

  @keep_time(seconds)
  @doze(around, seconds)
  @think(around)
  @relax_into_pose(seconds)
  @move(around, seconds)
}

// While she rests and clings on, her next thought is put off.
fn Wyvern.keep_time(edit self, seconds: F64) {
  claim if 0.001 <= seconds <= 0.1 and (old self).will_think_in_time() { @is_thought_on_time() }

  @seconds += seconds
  @until_next_thought -= seconds
  if @activity is :resting(_) and @is_clinging() { @until_next_thought = steadying_seconds }
}

fn Wyvern.think(edit self, around: Surroundings) {
  // If a hang goes on after a thought, it's still young enough for one more wait.
  claim if (old self).is_thought_on_time()
      and not (old @activity is :hanging(_) and (old self).is_asleep()) {
    @will_think_in_time() and (@activity is not :hanging(_) or @seconds <= 3.9)
  }

  @begin(@next_activity(around))
  if @until_next_thought <= 0.0 { @until_next_thought = thinking_seconds }
}

fn Wyvern.begin(edit self, activity: Activity) {
  if activity == @activity { return }
  @activity = activity
  @seconds = 0.0
  @drowsiness = 0.0
}

fn Wyvern.doze(edit self, around: Surroundings, seconds: F64) {
  claim if (old self).is_thought_on_time() { @is_thought_on_time() }
  claim if @is_asleep() { @activity is :resting(_) }

  is_comfortable = @activity is :resting(perch)
    and is_level(around.turbine.rotor, perch)
    and around.tail_pull is none
    and not @is_clinging()
  @drowsiness = if is_comfortable {
    min(@drowsiness + seconds / dozing_off_seconds, 1.0)
  } else {
    0.0
  }
}

fn Wyvern.next_activity(self, around: Surroundings) -> Activity {
  // Only force tears her off.
  claim if result == :falling(:torn_off) { result == @activity }

  // Nothing but the wait for her next thought keeps her in a hang past 3.5 seconds.
  claim if @activity is :hanging(_) and result is :hanging(_) {
    result == @activity and (not (@until_next_thought <= 0.0) or @is_asleep() or @seconds < 3.5)
  }

  outlook = @outlook(around)
  is_tail_held = around.tail_pull is not none
  is_thinking = @until_next_thought <= 0.0 and not @is_asleep()
  is_free_to_go = is_thinking and not is_tail_held
  match @activity {
    :resting(here) if @is_hauling_herself_onto(here, around.turbine) => @activity
    :resting(here) if is_free_to_go => mind.from_standing(outlook, here)
    :hanging(here) if is_thinking => mind.from_hanging(outlook, here, @seconds)
    :circling if is_free_to_go => @if_she_can_land(mind.from_circling(outlook, @seconds), around)
    :clambering(stride) if @seconds >= stride_seconds => if @is_clinging() or is_tail_held {
      :resting(stride.to)
    } else {
      mind.from_standing(outlook, stride.to)
    }
    :falling(_) if @seconds >= falling_seconds => :circling
    :landing(_) if is_tail_held => :circling
    :landing(perch) if @seconds >= landing_seconds and not outlook.can_reach(perch) => :missed
    :landing(perch) if @seconds >= landing_seconds => {
      gap = @body.position.distance_to(around.turbine.position_of(perch))
      if gap <= grabbing_range { :resting(perch) } else { :circling }
    }
    :missed => :circling
    else => @activity
  }
}

fn Wyvern.is_hauling_herself_onto(self, perch: Perch, turbine: Turbine) -> Bool {
  @seconds < longest_haul_seconds and @body.position.y > turbine.position_of(perch).y
}

// She puts off a landing until her circuit brings her somewhere that she can make it from.
fn Wyvern.if_she_can_land(self, plan: Activity, around: Surroundings) -> Activity {
  :landing(perch) = plan else return plan
  effort = @landing_force(perch, around, landing_seconds).length()
  if effort < 0.6 * body.most_thrust { plan } else { :circling }
}

// She aims just above where she expects the perch to be in `seconds`.
fn Wyvern.landing_force(self, perch: Perch, around: Surroundings, seconds: F64) -> Vector {
  then = Turbine { ..around.turbine, rotor: @outlook(around).unladen_after(seconds) }
  position = then.position_of(perch) + upright_on(perch, then) * standing_leg_length
  @body.arriving_force(Motion { position, velocity: then.velocity_of(perch) * 0.8 }, seconds)
}

fn Wyvern.relax_into_pose(edit self, seconds: F64) {
  (leg_length, wing_openness) = match @activity {
    :resting(_) => (mix(standing_leg_length, sleeping_leg_length, @drowsiness), wings.half_open)
    :clambering(_) => (standing_leg_length, 0.7)
    :hanging(_) => (hanging_leg_length, 0.6)
    :falling(_) => (standing_leg_length, 0.4)
    :circling | :landing(_) | :missed => (standing_leg_length, 1.0)
  }

  @leg_length = mix(@leg_length, leg_length, 4.0 * seconds)
  @wing_openness = mix(@wing_openness, wing_openness, 4.0 * seconds)
}

fn Wyvern.move(edit self, around: Surroundings, seconds: F64) {
  // Moving can tear her off, but otherwise she goes on with what she was doing.
  claim identical(@until_next_thought, old @until_next_thought)
  claim @activity == :falling(:torn_off)
    or (@activity == old @activity and identical(@seconds, old @seconds))

  // Her feet take all of the force of her legs, and she's torn off just when that's too much for
  // them.
  claim if (old self).stance(around.turbine) is some(stance) {
    force = -(old @body).leg_force(stance)
    grip = if (old self).footing() is (some(_), some(_)) { 24000.0 } else { 12000.0 }
    if force.length() <= grip {
      @activity == old @activity and identical(@feet.force, force)
    } else {
      @activity == :falling(:torn_off) and not @feet.is_touching()
    }
  }

  air = xy(around.wind.speed(), 0.0) - @body.velocity
  natural = body.weight + wings.drag(air, @wing_openness)
  @take_the_strain(around.turbine)
  force = natural + @thrust(around, natural) - @feet.force + (around.tail_pull else Vector {})
  @body = @body.pushed(force, seconds)
}

fn Wyvern.take_the_strain(edit self, turbine: Turbine) {
  stance = @stance(turbine) else {
    @feet = Feet()
    return
  }

  (left, right) = @footing()
  @feet = feet.holding(left, right, -@body.leg_force(stance))
  if not @feet.is_touching() { @begin(:falling(:torn_off)) }
}

// The perches that her left and right feet are trying to hold.
fn Wyvern.footing(self) -> (Perch?, Perch?) {
  match @activity {
    :resting(perch) => (perch, perch)
    :hanging(perch) => (perch, none)
    :clambering(stride) if @stride_share() < right_foot_lands => (stride.from, none)
    :clambering(stride) if @stride_share() < left_foot_lifts => (stride.from, stride.to)
    :clambering(stride) => (none, stride.to)
    else => (none, none)
  }
}

fn Wyvern.stance(self, turbine: Turbine) -> Stance? {
  to = try @activity.base()
  from = if @activity is :clambering(stride) { stride.from } else { to }
  share = @stride_share()
  foothold = Motion {
    position: turbine.position_of(from).toward(turbine.position_of(to), share),
    velocity: turbine.velocity_of(from).toward(turbine.velocity_of(to), share),
  }

  upright = if @activity is :hanging(_) { none } else { some(upright_on(to, turbine)) }
  Stance { foothold, leg_length: @leg_length, upright, is_striding: from != to }
}

// She leans with a gentle slope, but climbs a steep blade like a ladder.
fn upright_on(perch: Perch, turbine: Turbine) -> Vector {
  -heading(0.4 * (2.0 * turbine.rotor.tilt(perch.blade)).sin()).across()
}

// Her wingbeats make up for `natural`, which is her weight and the wind, as far as they can.
fn Wyvern.thrust(self, around: Surroundings, natural: Vector) -> Vector {
  wanted = match @activity {
    :circling | :missed => @body.circling_force()
    :landing(perch) => @landing_force(perch, around, max(landing_seconds - @seconds, 0.15))
    else => return Vector {}
  }

  (wanted - natural).limited_to(body.most_thrust)
}
