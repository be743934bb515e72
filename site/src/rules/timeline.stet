// A game as it goes by, and its last five seconds, so that the visitor can go back.
import ./clock { steps_per_second }
import ./game { Answer, Game, Move }
import ./history { History }
import ./narrator { Narrator }
import ./sights { Spotter }

const steps_back = 5 * steps_per_second

// All that going back puts back. The ticks aren't here, but the progress toward one is.
pub data Snapshot { game: Game, history: History, narrator: Narrator, spotter: Spotter }

fn Snapshot.step(edit self) {
  @game.step()
  @history.observe(@game.world)
  @narrator.observe(@game.world)
  @spotter.observe(@game.world)
}

pub type Timeline {
  pub readonly now: Snapshot,
  // This is oldest first, and ends with the present step. Each snapshot was taken before any move
  // that was made at that moment.
  past: Deque<Snapshot>,
  // The same for every moment since the scene began, or since the one that it last went back to.
  whole_past: ProofOnly<List<Snapshot>>,
}
  // The last five seconds are kept, and no more.
  claim 1 <= @past.size == min(@whole_past.size, 5 * 120 + 1)
  claim every i in 0..@past.size {
    identical(@past[i], @whole_past[@whole_past.size - @past.size + i])
  }
  // There's no way back into a watch or out of one, and nothing lowers its score or turns back its
  // clock.
  claim every i in 0..@past.size { (@past[i].game.watch is none) == (@now.game.watch is none) }
  claim every method { (@now.game.watch is none) == (old @now.game.watch is none) }
  claim every method {
    if old @now.game.watch is some(was) and @now.game.watch is some(watch) {
      watch.light >= was.light and watch.steps >= was.steps
    }
  }

pub fn Timeline.new(take game: Game) -> Timeline {
  claim identical(result.now.game, game) and identical(result.whole_past, [result.now])

  narrator = Narrator(game.world)
  starting_at(Snapshot { game, history: History(), narrator, spotter: Spotter() })
}

fn starting_at(take now: Snapshot) -> Timeline {
  Timeline { now, past: Deque.of([now]), whole_past: proof_only([now]) }
}

// These two say what a move and a step do to a snapshot by itself, with no past behind it.
spec fn Snapshot.after_move(self, move: Move) -> Snapshot {
  var later = copy self
  _ = later.game.attempt(move)
  later
}

spec fn Snapshot.after_step(self) -> Snapshot {
  var later = copy self
  later.step()
  later
}

pub fn Timeline.attempt(edit self, move: Move) -> Answer {
  claim identical(@now, (old @now).after_move(move)) and identical(@whole_past, old @whole_past)

  @now.game.attempt(move)
}

pub fn Timeline.step(edit self) {
  claim identical(@now, (old @now).after_step())
  claim identical(@whole_past, old @whole_past + [@now])

  @now.step()
  if @past.size > steps_back { @past.pop_front() }
  @past.push_back(@now)
  @whole_past = proof_only(@whole_past + [@now])
}

// In a watch, going back would move her for nothing, and lower the score.
pub fn Timeline.can_go_back(self) -> Bool { @now.game.watch is none }

// Returns false if it's refused.
pub fn Timeline.go_back(edit self) -> Bool {
  // Only a watch refuses, and then nothing changes.
  claim result == (old @now.game.watch is none)
  claim result or identical(self, old self)

  // It goes back five seconds, or as far as it may, and can never go back past there again.
  spec target = old @whole_past[max(old @whole_past.size - 1 - 5 * 120, 0)]
  claim if result { identical(@whole_past, [@now]) }

  // If nothing was held then, everything is just as it was. So it goes on as it would have.
  claim if result and target.game.world.hand.hold is none { identical(@now, target) }

  // Otherwise all that differs is that the hand is open, with the same fling and tug under way.
  claim if result {
    (world, was) = (@now.game.world, target.game.world)
    world.hand.is_opened(was.hand)
      and identical((world.wyvern, world.figure), (was.wyvern, was.figure))
      and identical(world.picked_from, was.picked_from)
      and identical((world.turbine, world.wind), (was.turbine, was.wind))
      and identical(@now, Snapshot { ..target, game: @now.game })
  }

  if not @can_go_back() { return false }
  var then = @past[0]
  _ = then.game.attempt(:drop)
  self = starting_at(then)
  true
}
