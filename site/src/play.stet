// The game that's on the page, and the loop that runs it. The visitor reaches it through
// pointer.stet, commands.stet and the wind's slider.
import widgets/toasts
import ./kept
import ./refusals
import ./rules/choice { Prospect }
import ./rules/clock { step_seconds }
import ./rules/game { Game, Move }
import ./rules/sights { Sight }
import ./rules/timeline { Timeline }
import ./rules/watch { Score }

// The game, and the three ways to change it other than by waiting.

var timeline = Timeline(Game.free_play())
pub live game = @timeline.now.game
pub live world = @game.world
pub live history = @timeline.now.history
pub live narrator = @timeline.now.narrator
pub live can_go_back = @timeline.can_go_back()

// These two are only there to make things start afresh, so all that matters is that they change. A
// new game has a watch's aim announced again. Going back redraws the cottages and her forecasts.
pub var game_number = 0
pub var times_gone_back = 0

// How the watch ended, once it has.
pub data Dawn { score: Score, is_new_best: Bool }
pub var dawn: Dawn? = none

// Returns false if the move is refused.
pub fn attempt(move: Move) -> Bool {
  answer = @timeline.attempt(move)
  if answer == :short { refusals.show(:short_of_strength) }
  answer == :allowed
}

pub fn go_back() {
  pointer_position = @world.hand.position
  if not @timeline.go_back() {
    refusals.show(:no_going_back)
    return
  }

  @times_gone_back += 1

  // The pointer hasn't moved, and its cursor goes by what's under it now.
  _ = attempt(:hover(pointer_position))
}

pub fn begin(take fresh: Game) {
  @timeline = Timeline(fresh)
  @game_number += 1
  @dawn = none
  refusals.clear()
}

// The frame loop.

// A hidden tab gets no frames, so a long gap between two counts as this many seconds.
const longest_frame = 0.1
const slow_motion_rate = 0.25

pub var is_paused = false
pub var is_slow = false

// Time that has passed on the screen, but is less than a whole step.
var spare_seconds = 0.0

pub fn set_paused(is_paused: Bool) { @is_paused = is_paused }
pub fn toggle_slow_motion() { @is_slow = not @is_slow }

task run {
  run while not @is_paused

  var last_frame = await Window.next_frame()
  loop {
    now = await Window.next_frame()
    seconds = min((now - last_frame) / 1000.0, longest_frame)
    advance(if @is_slow { seconds * slow_motion_rate } else { seconds })
    last_frame = now
  }
}

fn advance(seconds: F64) {
  @spare_seconds += seconds
  while @spare_seconds >= step_seconds {
    @spare_seconds -= step_seconds
    @timeline.step()
    look_for_sights()
    look_for_dawn()
  }
}

fn look_for_sights() {
  for sight in Sight.all {
    if kept.seen.has(sight) or not @timeline.now.spotter.sees(sight, @world) { continue }
    kept.tick(sight)
    toasts.show("Done: {sight.title}", kind: :success, duration: 3s)
  }
}

fn look_for_dawn() {
  if @dawn is none and @game.watch is some(watch) and watch.is_over() {
    @dawn = Dawn { score: watch.score(), is_new_best: kept.record(watch) }
  }
}

// Read her mind.

pub var shows_thoughts = false

// Her forecasts, while they're shown. They change too fast to read if they follow every frame.
pub var prospects = List<Prospect>()

pub fn toggle_thoughts() { @shows_thoughts = not @shows_thoughts }

task read_her_mind {
  run while @shows_thoughts
  restart on @times_gone_back, @world.picked_from

  loop {
    @prospects = choice.prospects(@world.shown_outlook())
    await sleep(200ms)
  }
}
