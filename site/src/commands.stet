// What the buttons and the keys do.
import widgets/shortcuts
import ./play
import ./rules/game { Game, Move }

// A command either makes a move in the game, or has an arm of its own in `obey`.
pub table Command | label: Str          | key: Str | move: Move? {
  fling_back      | "Fling back"        | "b"      | some(:fling(-1.0))
  fling_forward   | "Fling forward"     | "f"      | some(:fling(1.0))
  gust            | "Call a gust"       | "g"      | some(:gust)
  tug             | "Tug her tail"      | "t"      | some(:tug)
  thoughts        | "Read her mind"     | "m"      | none
  pause           | "Pause"             | "p"      | none
  slow_motion     | "Slow motion"       | "s"      | none
  go_back         | "Go back 5 seconds" | "r"      | none
  start_over      | "Start over"        | ""       | none
  night_watch     | "Night watch"       | "n"      | none
}

pub const keyed_commands: List<shortcuts.Command<Command>> = Command.all.map(
  command => shortcuts.Command { id: command, label: command.label, keys: command.key }
)

pub fn obey(command: Command) {
  match command {
    :thoughts => play.toggle_thoughts()
    :pause => play.set_paused(not play.is_paused)
    :slow_motion => play.toggle_slow_motion()
    :go_back => play.go_back()
    :start_over => play.begin(Game.free_play())
    :night_watch => {
      play.begin(Game.night_watch())
      play.set_paused(false)
    }
    else => {
      move = command.move else panic("{command.name} has neither an arm nor a move")

      // It would seem to do nothing if the world stayed paused.
      if play.attempt(move) { play.set_paused(false) }
    }
  }
}
