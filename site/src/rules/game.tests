import ./watch { rank }
import ./visitor { Deed, Scene, move_for, on_blade, on_sky, on_tail, on_tower, take_blade }

fn Game.run(edit self, seconds: F64) {
  for _ in 0..(120.0 * seconds).round().to_int_clamped() { @step() }
}

fn Game.night(self) -> Watch { @watch else panic("it's free play") }
fn Game.strength(self) -> F64 { F64(@night().strength_parts) / 600.0 }
fn Game.is_holding(self) -> Bool { @world.hand.hold is not none }
fn Game.is_tugging(self) -> Bool { @world.surroundings().tail_pull is not none }

// A fling leaves a faster rotor alone, so this tries the hand on one that's still.
fn Game.is_flinging(self) -> Bool { @world.hand.push(World().turbine).torque != 0.0 }

// The world after this move, in free play.
pub fn after_move(world: World, move: Move) -> World {
  var game = Game { world, watch: none }
  game.make(move)
  game.world
}

test "left alone all night she never leaves the turbine, and the village gets about 40" {
  var game = Game.night_watch(), winds = List<Int>()
  while not game.night().is_over() {
    game.step()
    expect game.world.wyvern.feet.is_touching() and game.attempt(:set_wind(20)) == :barred
    if [29, 31, 61, 91].any(second => game.night().steps == 120 * second) {
      winds.push(game.world.wind.setting)
    }
  }

  expect winds == [8, 12, 4, 15]
  expect 35 <= game.night().score() <= 45
}

test "after two flings, a tug is refused at 4.9 seconds and leaves 0.02 at 5.1" {
  var game = Game.night_watch()
  for _ in 0..2 { game.make(:fling(1.0)) }
  expect game.strength() == 0.0
  game.run(4.9)
  expect game.attempt(:tug) == :short and not game.is_tugging()
  game.run(0.2)
  game.make(:tug)
  expect game.is_tugging() and game.strength() == 0.02
  expect game.attempt(:gust) == :short and not game.world.wind.is_called_gust_blowing()
}

test "a gust costs 2, another while it blows costs nothing, and strength comes back to 6" {
  var game = Game.night_watch()
  game.make(:gust)
  expect game.strength() == 4.0
  game.run(1.0)
  game.make(:gust)
  expect game.strength() == 4.2
  for seconds in [9.0, 10.0] {
    game.run(seconds)
    expect game.strength() == 6.0
  }

  game.make(:gust)
  expect game.strength() == 4.0
}

test "a blade that's wheeled is paid for until 4 seconds, and then let go without a fling" {
  var game = Game.night_watch()
  var drag = take_blade(edit game)
  expect game.strength() == 3.0
  for (seconds, strength) in [(1.0, 3.0), (1.5, 1.5), (1.5, 0.0)] {
    _ = drag.turn(edit game, 2.0 * seconds, seconds)
    expect game.strength() == strength and game.is_holding()
  }

  game.step()
  expect not game.is_holding() and not game.is_flinging()
  _ = drag.turn(edit game, 1.0, 0.5)
  drag.let_go(edit game)
  expect not game.is_flinging()
  game.run(4.5 - 1.0 / 120.0)
  expect game.strength() == 1.0
}

test "taking hold covers a tap or a flick" {
  var game = Game.night_watch()
  game.make(:grab(on_tail(game.world)))
  game.run(0.1)
  game.make(:release(0.1))
  expect game.is_tugging() and game.strength() == 5.0

  game = Game.night_watch()
  var drag = take_blade(edit game)
  _ = drag.turn(edit game, 1.0, 0.5)
  drag.let_go(edit game)
  expect game.is_flinging() and game.strength() == 3.0
}

test "with 2 strength, a blade can't be held, the sky is free and the tower costs 1" {
  var game = Game.night_watch()
  game.make(:fling(1.0))
  game.make(:tug)

  // Taking hold would have ended the fling.
  expect game.attempt(:grab(on_blade(game.world))) == :short
  expect not game.is_holding() and game.is_flinging()
  game.make(:grab(on_sky))
  expect game.strength() == 2.0
  game.make(:grab(on_tower))
  expect game.strength() == 1.0 and game.is_holding()
}

test "strength that's spent by key during a hold ends it when its first second does" {
  var game = Game.night_watch()
  game.make(:grab(on_tower))
  game.make(:fling(1.0))
  game.make(:gust)
  game.run(1.0)
  expect game.is_holding() and game.strength() == 0.0
  game.step()
  expect not game.is_holding()
}

test "a reversed rotor earns nothing" {
  var game = Game.night_watch()
  for _ in 0..2 { game.make(:fling(-1.0)) }
  game.run(1.5)
  expect game.world.turbine.rotor.spin < -1.0 and game.night().light == 0
}

test "flinging four times a second pays for nine flings, and nothing counts after dawn" {
  var game = Game.night_watch(), paid = 0
  for _ in 0..480 {
    if game.attempt(:fling(1.0)) == :allowed { paid += 1 }
    game.run(0.25)
  }

  at_dawn = game.night()
  expect paid == 9 and at_dawn.is_over() and 300 <= at_dawn.score() <= 900
  expect game.attempt(:fling(1.0)) == :barred
  game.run(5.0)
  expect lit_cottages(game.world.turbine.rotor) > 0 and game.night() == at_dawn
}

test "one key, pressed four times a second all night, earns its own score and rank" {
  (move, score, title) = each(
    (Move.fling(1.0), 734, "Lamplighter"),
    (Move.gust, 626, "Lamplighter"),
    (Move.tug, 371, "Candle bearer"),
    (Move.fling(-1.0), 29, "A dark night"),
  )

  var game = Game.night_watch()
  while not game.night().is_over() {
    _ = game.attempt(move)
    game.run(0.25)
  }

  expect game.night().score() == score and rank(game.night().score()) == title
}

test "dawn opens the hand" {
  var game = Game.night_watch()
  game.run(119.5)
  game.make(:grab(on_tower))
  game.run(0.5)
  expect not game.is_holding()
}

test "nothing is refused in free play, and a hold lasts" {
  var game = Game.free_play()
  for _ in 0..5 { game.make(:fling(1.0)) }
  game.make(:set_wind(20))
  game.make(:grab(on_tower))
  game.run(10.0)
  expect game.is_holding() and game.world.wind.setting == 20 and game.watch is none
}

type Tenths = Int where 0 <= it <= 40

// This goes by what a move does in free play, where the game goes by what it's about to do.
fn price(before: Game, move: Move) -> F64 {
  var after = copy before
  after.make(move)
  match (move, after.world.hand.hold) {
    (:fling(_), _) | (:grab(_), some(:blade(_, _))) => 3.0
    (:gust, _) if after.world.wind != before.world.wind => 2.0
    (:tug, _) | (:grab(_), some(_)) => 1.0
    else => 0.0
  }
}

test "whatever is done, a watch goes as free play would with only the moves that were paid for" (
  script: List<(Deed, Tenths)>,
) {
  set_time_limit(120s)
  var game = Game.night_watch(), plain = Game.free_play()
  var strength = 6.0, points = 0.0, steps = 0, held_steps = 0
  for (deed, tenths) in script {
    move = move_for(game.world, deed)
    cost = price(plain, move)
    is_allowed = move is not :set_wind(_) and cost <= strength + 1e-6
    expect (game.attempt(move) == :allowed) == is_allowed
    if is_allowed and (cost > 0.0 or plain.is_holding()) {
      plain.make(move)
      strength -= cost
      if move is :grab(_) { held_steps = 0 }
    }

    for _ in 0..12 * tenths {
      if plain.is_holding() and held_steps >= 120 {
        if strength + 1e-6 < 1.0 / 120.0 { plain.make(:drop) } else { strength -= 1.0 / 120.0 }
      }

      if not plain.is_holding() { strength = min(strength + 0.2 / 120.0, 6.0) }
      plain.make(:set_wind([8, 12, 4, 15][steps / 3600]))
      plain.step()
      points += F64(lit_cottages(plain.world.turbine.rotor)) / 120.0
      (steps, held_steps) = (steps + 1, held_steps + 1)

      game.step()
      expect game.world.turbine == plain.world.turbine
        and game.world.wyvern.body == plain.world.wyvern.body
      expect game.strength().is_near(strength, 1e-6)
      expect F64(game.night().score()) == (points + 1e-6).floor()
      if steps == 14400 { return }
    }
  }
}
