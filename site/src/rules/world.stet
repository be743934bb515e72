// The wind, the turbine and the wyvern together.
import math { pi }
import ./choice
import ./clock { step_seconds }
import ./figure { Figure }
import ./forecast { Outlook }
import ./hand { Hand }
import ./perch { Perch }
import ./rotor { Rotor }
import ./turbine { Bend, Turbine }
import ./wind { Wind }
import ./wyvern { Surroundings, Wyvern }

// The page's controls can only write the wind and the hand, and the claims hold whatever those are.
pub type World {
  pub wind: Wind,
  pub hand: Hand = Hand(),
  pub readonly turbine: Turbine,
  pub readonly wyvern: Wyvern,
  pub readonly figure: Figure,
  // What she knew when she picked the perch that she's making for. It's only there to be shown.
  pub readonly picked_from: Outlook? = none,
  // How many steps in a row have left her hanging. This doesn't go by her own clock.
  steps_hung: ProofOnly<Int> = proof_only(0),
}
  claim @wyvern.are_feet_in_place()
  claim match @picked_from {
    some(outlook) => @wyvern.activity.goal() is some(goal) and choice.pick(outlook)?.perch == goal
    none => @wyvern.activity.goal() is none
  }
  // No hang lasts 4 seconds, by either count.
  claim @wyvern.activity is not :hanging(_) or @wyvern.seconds < 4.0
  claim 0 <= @steps_hung < 4 * 120
  // Those rest on these two: she'll think in time, and her own clock keeps up with the steps.
  claim @wyvern.will_think_in_time()
  claim if @wyvern.activity is :hanging(_) {
    F64(@steps_hung - 1) * 0.0083 <= @wyvern.seconds
  } else {
    @steps_hung == 0
  }

// She starts asleep where her weight holds the rotor still, on a blade that the first gust will
// tip.
pub fn World.new() -> World {
  turbine = Turbine {
    rotor: Rotor { angle: pi + 0.27 },
    tower: Bend { offset: -0.4 },
    blades: [Bend { offset: -0.2 }, Bend {}, Bend {}],
  }

  wind = Wind {}
  wyvern = Wyvern.asleep_on(Perch { blade: 0, rung: 3 }, turbine)
  World { wind, turbine, wyvern, figure: Figure(wyvern, Surroundings { turbine, wind }) }
}

pub fn World.surroundings(self) -> Surroundings {
  claim identical(result.turbine, @turbine) and identical(result.wind, @wind)

  Surroundings {
    turbine: @turbine,
    wind: @wind,
    tail_pull: @hand.tail_pull(@wyvern.body, @figure),
    is_rotor_held: @hand.is_holding_rotor(),
  }
}

// What the forecasts that are shown for her go by.
pub fn World.shown_outlook(self) -> Outlook {
  // The perch that she's making for is among them, and none beats it.
  claim if @wyvern.activity.goal() is some(goal) {
    choice.prospects(result).any(prospect => prospect.perch == goal)
      and (every prospect in choice.prospects(result) {
        prospect.level_tenths <= result.level_tenths(goal)
      })
  }

  // If she's making for none, they're her forecasts as things stand.
  claim if @wyvern.activity.goal() is none { identical(result, @wyvern.outlook(@surroundings())) }

  @picked_from else @wyvern.outlook(@surroundings())
}

// She can't foresee a gust or a hand. Her outlook is the same whatever gust is blowing or on its
// way, and whatever the hand is doing, apart from whether it has hold of a blade.
pub proof fn gusts_and_hands_are_unforeseen(world: World, other: World) {
  require identical(world.wyvern, other.wyvern), identical(world.turbine, other.turbine)
  require identical(world.wind.steady, other.wind.steady)
  require (world.hand.hold is some(:blade(_, _))) == (other.hand.hold is some(:blade(_, _)))

  claim identical(
    world.wyvern.outlook(world.surroundings()),
    other.wyvern.outlook(other.surroundings()),
  )
}

pub fn World.step(edit self) {
  // While she isn't touching it, the turbine moves exactly as it would if she weren't there.
  claim if not @wyvern.feet.is_touching() {
    identical(
      @turbine,
      (old @turbine).advanced(@wind.speed(), [], @hand.push(old @turbine), step_seconds),
    )
  }

  // While she is, it bears the load of each foot.
  claim identical(
    @turbine,
    (old @turbine).advanced(
      @wind.speed(),
      @wyvern.feet.loads(),
      @hand.push(old @turbine),
      step_seconds,
    ),
  )

  // Her own claims go by the surroundings that she's given. These go by the world's rotor, wind and
  // hand. First, she only sets out for the perch that she picks.
  spec was = old @wyvern.activity
  claim if @wyvern.activity != was and @wyvern.activity.goal() is some(goal) {
    outlook = Outlook {
      rotor: old @turbine.rotor,
      wind: @wind.steady,
      is_rotor_held: @hand.hold is some(:blade(_, _)),
      standing_on: was.base(),
    }

    choice.pick(outlook)?.perch == goal and identical(@picked_from, some(outlook))
  }

  // What she picked it from is kept until she picks again or stops making for it.
  claim if @wyvern.activity == was { identical(@picked_from, old @picked_from) }

  // She never takes hold from the air of a perch that's moving faster than 13 m/s.
  claim if not old @wyvern.feet.is_touching() and @wyvern.activity.base() is some(perch) {
    old @turbine.rotor.spin.abs() * perch.radius() <= 13.0
  }

  // While her tail is held or tugged, she begins no stride and no landing, and doesn't land.
  claim if @hand.has_her_tail() and @wyvern.activity.goal() is not none {
    @wyvern.activity is :clambering(_) and @wyvern.activity == was
  }

  claim if @hand.has_her_tail() and not old @wyvern.feet.is_touching() {
    not @wyvern.feet.is_touching()
  }

  claim identical(@hand.hold, old @hand.hold)

  claim @steps_hung == if @wyvern.activity is :hanging(_) { old @steps_hung + 1 } else { 0 }

  @wind.advance(step_seconds)
  @hand.advance(step_seconds)
  around = @surroundings()
  (activity, outlook) = (@wyvern.activity, @wyvern.outlook(around))
  @wyvern.advance(around, step_seconds)
  if @wyvern.activity != activity { @picked_from = @wyvern.activity.goal().map(_ => outlook) }

  // The proof is found without this, but only after a long search.
  proof if @wyvern.activity is :hanging(_) and was is :hanging(_) {
    clock_keeps_up(@steps_hung, old @wyvern.seconds)
  }

  @steps_hung = proof_only(if @wyvern.activity is :hanging(_) { @steps_hung + 1 } else { 0 })
  @turbine =
    @turbine.advanced(@wind.speed(), @wyvern.feet.loads(), @hand.push(@turbine), step_seconds)
  @figure.follow(@wyvern, @surroundings(), step_seconds)
  if @hand.grasp_on_tail(@figure) is some(grasp) { @figure.tail.pull(grasp) }
}

// Each step adds more than 0.0083 to her clock, even after rounding.
proof fn clock_keeps_up(steps: Int, seconds: F64) {
  require 0 <= steps < 480, 0.0 <= seconds < 4.0, F64(steps - 1) * 0.0083 <= seconds

  claim F64(steps) * 0.0083 <= seconds + step_seconds
  claim if seconds + step_seconds <= 3.9 { steps + 1 < 480 }
}
