// The world, in free play or in a night watch. All that the visitor does to it comes through here.
import ./cottages { lit_cottages }
import ./hand { hold_at }
import ./vector { Vector }
import ./watch { Cost, Watch }
import ./wind { WindSpeed }
import ./world { World }

pub type Move =
  | set_wind(WindSpeed)
  | fling(direction: F64)
  | gust
  | tug
  | hover(Vector)
  | grab(Vector)
  | move_to(point: Vector, held_seconds: F64)
  | release(held_seconds: F64)
  | drop

// Strength is `short` of a move's cost, and a move is `barred` if no strength could buy it.
pub type Answer = allowed | short | barred

// In free play there's no watch.
pub type Game { pub readonly world: World, pub readonly watch: Watch? }
  // The night sets the wind.
  claim if @watch is some(watch) { @world.wind.setting == watch.wind() }
  // Nothing is held after dawn.
  claim if @watch is some(watch) and watch.is_over() { @world.hand.hold is none }

pub fn Game.free_play() -> Game { Game { world: World(), watch: none } }

pub fn Game.night_watch() -> Game {
  claim result.watch is some(watch) and watch.steps == 0 and watch.light == 0
  claim result.watch?.strength_parts == 6 * 600 and result.world.hand.hold is none

  Game { world: World(), watch: Watch() }
}

// What a move costs in a watch.
pub fn Game.cost(self, move: Move) -> Cost {
  match move {
    :fling(_) => 3
    :gust => if @world.wind.is_called_gust_blowing() { 0 } else { 2 }
    :tug => 1
    :grab(point) => match hold_at(point, @world.turbine, @world.figure) {
      some(:blade(_, _)) => 3
      some(_) => 1
      none => 0
    }
    :set_wind(_) | :hover(_) | :move_to(_, _) | :release(_) | :drop => 0
  }
}

pub fn Game.answer(self, move: Move) -> Answer {
  watch = @watch else return :allowed
  if watch.is_over() or move is :set_wind(_) { return :barred }
  if watch.can_pay(@cost(move)) { :allowed } else { :short }
}

pub fn Game.attempt(edit self, move: Move) -> Answer {
  // Free play refuses nothing. Until dawn, a watch allows all that can be paid for, but the slider.
  claim (result == :allowed)
    == if old @watch is some(watch) {
      not watch.is_over()
        and move is not :set_wind(_)
        and watch.strength_parts >= 600 * old @cost(move)
    } else {
      true
    }

  // A refusal changes nothing.
  claim result == :allowed or identical(self, old self)

  // What's allowed is paid for in full, and no move alters the clock or the score.
  claim (@watch is none) == (old @watch is none)
  claim if result == :allowed and old @watch is some(was) and @watch is some(now) {
    now.strength_parts == was.strength_parts - 600 * old @cost(move)
      and now.steps == was.steps
      and now.light == was.light
  }

  // Nothing is had for free. A move only reaches her and the turbine by way of the wind and the
  // hand. If it took no strength, it leaves the wind alone, gives an empty hand nothing to do, and
  // lengthens no hold.
  claim identical(@world.turbine, old @world.turbine)
    and identical(@world.wyvern, old @world.wyvern)
  claim if old @watch is some(was)
      and @watch is some(now)
      and now.strength_parts >= was.strength_parts {
    identical(@world.wind, old @world.wind)
      and (old @world.hand.hold is not none or @world.hand.is_as_idle_as(old @world.hand))
      and (@world.hand.hold is none or now.prepaid_steps == was.prepaid_steps)
  }

  answer = @answer(move)
  if answer != :allowed { return answer }
  cost = @cost(move)
  if edit @watch is some(watch) {
    watch.pay(cost)
    if move is :grab(_) { watch.begin_hold() }
  }

  match move {
    :set_wind(setting) => @world.wind.setting = setting
    :fling(direction) => @world.hand.fling_rotor(direction, @world.turbine)
    :gust => @world.wind.call_gust()
    :tug => @world.hand.tug_tail()
    :hover(point) => @world.hand.hover(point)
    :grab(point) => @world.hand.grab(point, @world.turbine, @world.figure)
    :move_to(point, held_seconds) => @world.hand.move_to(point, @world.turbine, held_seconds)
    :release(held_seconds) => @world.hand.release(@world.turbine, held_seconds)
    :drop => @world.hand.drop()
  }

  :allowed
}

pub fn Game.step(edit self) {
  // Until dawn, each step adds just the cottages that it leaves lit. After that, nothing counts.
  claim (@watch is none) == (old @watch is none)
  claim if old @watch is some(was) and @watch is some(now) {
    if was.is_over() {
      now == was
    } else {
      now.steps == was.steps + 1 and now.light == was.light + lit_cottages(@world.turbine.rotor)
    }
  }

  // Each step of a hold is paid for, out of its first second or else at 1 strength a second. If it
  // can't be, the hand opens. Strength only comes back to an empty hand, at 1 every five seconds.
  claim if old @watch is some(was) and @watch is some(now) and not was.is_over() {
    if old @world.hand.hold is none or (was.prepaid_steps == 0 and was.strength_parts < 5) {
      @world.hand.hold is none and now.strength_parts == min(was.strength_parts + 1, 6 * 600)
    } else if was.prepaid_steps > 0 {
      now.prepaid_steps == was.prepaid_steps - 1 and now.strength_parts == was.strength_parts
    } else {
      now.prepaid_steps == 0 and now.strength_parts == was.strength_parts - 5
    }
  }

  // However the hand opens here, that's no fling or tug.
  claim @world.hand.has_begun_nothing_since(old @world.hand)

  if edit @watch is some(watch) and not watch.is_over() {
    if not watch.can_hold_on() { @world.hand.drop() }
    @world.step()
    watch.advance(lit_cottages(@world.turbine.rotor), @world.hand.hold is not none)
    @world.wind.setting = watch.wind()
    if watch.is_over() { @world.hand.drop() }
  } else {
    @world.step()
  }
}
