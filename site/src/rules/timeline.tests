import math { tau }
import ./narrator { Caption }
import ./readings { rpm }
import ./vector { xy }
import ./visitor { Deed, Scene, move_for, on_blade, wheel }
import ./world { World }

fn Timeline.world(self) -> read World { @now.game.world }
fn Timeline.steps(self) -> Int { (120.0 * @world().wind.seconds).round().to_int_clamped() }
fn Timeline.seconds(self) -> F64 { (F64(@steps()) / 120.0).round_to(2) }

fn Timeline.run_to(edit self, seconds: F64) {
  while @world().wind.seconds < seconds - 1e-6 { @step() }
}

fn Timeline.go_back_at(edit self, seconds: F64) {
  @run_to(seconds)
  expect @go_back()
}

// The next caption, and when its step began.
fn Timeline.next_caption(edit self) -> (F64, Caption) {
  shown = @now.narrator.caption
  loop {
    began = @seconds()
    @step()
    if @now.narrator.caption != shown { return (began, @now.narrator.caption) }
  }
}

fn free_play_with(move: Move, seconds: F64) -> Timeline {
  var timeline = Timeline(Game.free_play())
  timeline.run_to(seconds)
  timeline.make(move)
  timeline
}

fn expect_alike(a: Snapshot, b: Snapshot) {
  (ours, theirs) = (a.game.world, b.game.world)
  expect ours.wyvern == theirs.wyvern and ours.figure == theirs.figure
  expect ours.picked_from == theirs.picked_from
  expect ours.turbine == theirs.turbine and ours.wind == theirs.wind and ours.hand == theirs.hand
  expect a.game.watch == b.game.watch and a.history == b.history
  expect a.narrator == b.narrator and a.spotter == b.spotter
}

test "a fling that was under way carries on, and tears her off as it did before" {
  var timeline = free_play_with(:fling(1.0), 1.0)
  timeline.go_back_at(6.5)
  expect timeline.seconds() == 1.5 and timeline.now.narrator.caption == :clinging
  expect rpm(timeline.world().turbine.rotor).round() == 9.0
  expect timeline.next_caption() == (1.93, Caption.clambering)
  expect timeline.next_caption() == (3.55, Caption.torn_off)
}

test "going back stops at the moment that it last went back to" {
  var timeline = free_play_with(:fling(1.0), 1.0)
  for seconds in [6.5, 1.5, 4.5, 6.5] {
    timeline.go_back_at(seconds)
    expect timeline.seconds() == 1.5
  }

  timeline.go_back_at(9.0)
  expect timeline.seconds() == 4.0 and timeline.now.narrator.caption == :torn_off
  expect timeline.next_caption() == (5.76, Caption.circling)
}

test "a fling that's undone leaves no trace, and she clambers when she would have anyway" {
  var timeline = free_play_with(:fling(1.0), 6.0), untouched = Timeline(Game.free_play())
  timeline.go_back_at(10.0)
  untouched.run_to(5.0)
  expect_alike(timeline.now, untouched.now)
  expect timeline.next_caption() == (16.02, Caption.clambering)
}

test "a change of wind that's undone doesn't leave her hanging" {
  var timeline = free_play_with(:set_wind(12), 6.0), left_alone = copy timeline
  expect left_alone.next_caption() == (10.07, Caption.hanging)
  timeline.go_back_at(9.0)
  expect timeline.world().wind.setting == 8
  expect timeline.next_caption() == (16.02, Caption.clambering)
}

test "a gust that was under way blows on" {
  var timeline = free_play_with(:gust, 1.0)
  timeline.go_back_at(7.0)
  expect timeline.seconds() == 2.0 and timeline.world().wyvern.is_asleep()
  expect timeline.next_caption() == (2.84, Caption.clambering)
}

test "her tail is let go with no tug, and she's asleep again by 6.1 seconds" {
  var timeline = Timeline(Game.free_play())
  timeline.run_to(1.0)
  timeline.make(:grab(timeline.world().figure.tail.tip()))
  timeline.go_back_at(8.0)
  expect timeline.seconds() == 3.0 and timeline.world().surroundings().tail_pull is none
  timeline.run_to(6.1)
  expect timeline.now.narrator.caption == :asleep
}

test "a blade that was in the middle of a flick is let go with no fling" {
  var timeline = Timeline(Game.free_play())
  timeline.make(:grab(on_blade(timeline.world())))
  timeline.make(:move_to(xy(10.0, -22.0), 0.0))
  timeline.run_to(0.05)
  timeline.make(:release(0.05))
  expect timeline.world().hand.push(timeline.world().turbine).torque != 0.0
  timeline.go_back_at(5.05)
  expect timeline.world().hand.push(timeline.world().turbine).torque == 0.0
}

test "a move at the very moment that it goes back to is undone, and one a step sooner isn't" {
  (flung_at, back_at, is_undone) =
    each((0.0, 0.0, true), (0.0, 3.0, true), (1.0, 6.0, true), (1.0, 6.005, false))
  var timeline = free_play_with(:fling(1.0), flung_at)
  timeline.go_back_at(back_at)
  timeline.run_to(3.0)
  expect timeline.world().wyvern.is_asleep() == is_undone
}

test "turning that's been undone doesn't count toward a full circle, and the rest does" {
  var timeline = Timeline(Game.free_play())
  _ = wheel(edit timeline, 0.6 * tau, 4.8)
  expect timeline.go_back()
  _ = wheel(edit timeline, 0.6 * tau, 4.8)
  expect not timeline.now.spotter.sees(:full_circle, timeline.world())

  // This keeps the last turning, and undoes five seconds of holding still.
  timeline.go_back_at(9.8)
  _ = wheel(edit timeline, 0.6 * tau, 4.8)
  expect timeline.now.spotter.sees(:full_circle, timeline.world())
}

test "a watch refuses to go back, before dawn and after it" {
  var timeline = Timeline(Game.night_watch())
  timeline.make(:fling(1.0))
  for seconds in [0.0, 3.0, 32.0, 122.0] {
    timeline.run_to(seconds)
    before = timeline.now
    expect not timeline.go_back()
    expect_alike(timeline.now, before)
  }
}

// The plain model keeps no past. It plays these moves from the opening scene, each at its own step.
fn replayed(moves: [(Int, Move)], steps: Int) -> Snapshot {
  var game = Game.free_play(), history = History(), spotter = Spotter()
  var narrator = Narrator(game.world)
  for step in 0..=steps {
    for (made_at, move) in moves {
      if made_at == step { _ = game.attempt(move) }
    }

    if step == steps { break }
    game.step()
    history.observe(game.world)
    narrator.observe(game.world)
    spotter.observe(game.world)
  }

  Snapshot { game, history, narrator, spotter }
}

type Steps = Int where 0 <= it <= 900
type Turn = do(Deed) | wait(Steps) | wait_five_seconds | go_back

test "whatever is done and undone, it's as if only the moves that still stand had been made" (
  script: List<Turn>,
) {
  set_time_limit(120s)
  var timeline = Timeline(Game.free_play()), moves = List<(Int, Move)>(), steps = 0, earliest = 0
  for turn in script {
    match turn {
      :do(deed) => {
        move = move_for(timeline.world(), deed)
        timeline.make(move)
        moves.push((steps, move))
      }
      :wait(_) | :wait_five_seconds => {
        count = if turn is :wait(count) { count } else { 600 }
        for _ in 0..count { timeline.step() }
        steps += count
      }
      :go_back => {
        expect timeline.go_back()
        steps = max(steps - 600, earliest)
        earliest = steps
        moves.retain(((made_at, _)) => made_at < steps)
        moves.push((steps, :drop))
        expect timeline.steps() == steps and timeline.world().hand.hold is none
      }
    }
  }

  expect_alike(timeline.now, replayed(moves, steps))
}
