// A game as it goes by, and its last five seconds, so that the visitor can go back.
import ./game { Answer, Game, Move }
import ./report { History, Narrator }
import ./sights { Spotter }
import ./watch { steps_per_second }

const steps_back = 5 * steps_per_second

// All that going back puts back. The ticks aren't here, but the progress toward one is.
pub data Snapshot { game: Game, history: History, narrator: Narrator, spotter: Spotter }

fn Snapshot.step(edit self) {
  @game.step()
  @history.observe(@game.world)
  @narrator.observe(@game.world)
  @spotter.observe(@game.world)
}

// `past` is oldest first, and ends with the present step. Each was taken before any move that was
// made at that moment.
pub type Timeline { pub readonly now: Snapshot, past: Deque<Snapshot> }

pub fn Timeline.new(take game: Game) -> Timeline {
  narrator = Narrator(game.world)
  starting_at(Snapshot { game, history: History(), narrator, spotter: Spotter() })
}

fn starting_at(take now: Snapshot) -> Timeline { Timeline { now, past: Deque.of([now]) } }

pub fn Timeline.attempt(edit self, move: Move) -> Answer { @now.game.attempt(move) }

pub fn Timeline.step(edit self) {
  @now.step()
  if @past.size > steps_back { @past.pop_front() }
  @past.push_back(@now)
}

// In a watch, going back would move her for nothing, and lower the score.
pub fn Timeline.can_go_back(self) -> Bool { @now.game.watch is none }

// Returns false if it's refused.
pub fn Timeline.go_back(edit self) -> Bool {
  if not @can_go_back() { return false }
  var then = @past[0]
  _ = then.game.attempt(:drop)
  self = starting_at(then)
  true
}
