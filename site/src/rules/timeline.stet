// A game as it goes by, along with all that follows it from one step to the next.
import ./game { Answer, Game, Move }
import ./report { History, Narrator }
import ./sights { Spotter }

pub data Snapshot { game: Game, history: History, narrator: Narrator, spotter: Spotter }

fn Snapshot.step(edit self) {
  @game.step()
  @history.observe(@game.world)
  @narrator.observe(@game.world)
  @spotter.observe(@game.world)
}

pub type Timeline { pub readonly now: Snapshot }

pub fn Timeline.new(take game: Game) -> Timeline {
  narrator = Narrator(game.world)
  Timeline { now: Snapshot { game, history: History(), narrator, spotter: Spotter() } }
}

pub fn Timeline.attempt(edit self, move: Move) -> Answer { @now.game.attempt(move) }

pub fn Timeline.step(edit self) { @now.step() }
