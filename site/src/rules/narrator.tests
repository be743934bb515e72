import ./choice
import ./game { Game, Move }
import ./perch { all_perches }
import ./visitor { Deed }
import ./wind { WindSpeed }
import ./world { film, film_after }
import ./wyvern { Surroundings }

// Each caption that comes up in the first `seconds`, if this move is made at 1 second, and at
// any step that's given as `again_at`. Its time is the start of its step, to the nearest hundredth.
fn captions_after(move: Move, seconds: Int, again_at: Int? = none) -> List<(F64, Text)> {
  var game = Game.free_play(), narrator = Narrator(World())
  var captions: List<(F64, Text)> = [(0.0, narrator.caption.words)]
  for step in 0..120 * seconds {
    if step == 120 or again_at == step { _ = game.attempt(move) }
    game.step()
    narrator.observe(game.world)
    if captions.last()?.1 != narrator.caption.words {
      captions.push(((F64(step) / 120.0).round_to(2), narrator.caption.words))
    }
  }

  captions
}

test "after a fling, she's said to clamber as soon as she sets off, and never to wait" {
  expect captions_after(:fling(1.0), 6) == [
    (0.0, "She's fast asleep."),
    (1.2, "She clings on with both feet."),
    (1.93, "She clambers toward a better perch."),
    (3.55, "That was more than she could hold!"),
    (5.76, "She circles back, eyeing the blades."),
  ]
}

test "after a fling back she clings on, clambers, and is asleep again before 12 seconds" {
  captions = captions_after(:fling(-1.0), 20)
  expect captions.has((1.93, "She clings on with both feet."))
  expect captions.has((3.9, "She clambers toward a better perch."))
  expect captions.has((11.73, "She's fast asleep."))
}

test "after two quick tugs, one caption replaces another in the middle of her fall" {
  expect captions_after(:tug, 5, again_at: 144) == [
    (0.0, "She's fast asleep."),
    (1.0, "That is her tail. She digs her claws in."),
    (1.93, "She is not a kite."),
    (2.1, "That was more than she could hold!"),
    (4.31, "She circles back, eyeing the blades."),
  ]
}

test "in a rising wind, the caption goes straight from her sleep to her hang" {
  expect captions_after(:set_wind(12), 5)
    == [(0.0, "She's fast asleep."), (4.91, "She hangs by one foot.")]
}

test "after a gust she's said to clamber at once, but to doze only when she has settled" {
  captions = captions_after(:gust, 9)
  expect captions[..2]
    == [(0.0, "She's fast asleep."), (2.84, "She clambers toward a better perch.")]
  (seconds, _) = captions.first_where(it => it.1 == "This will do. Her eyelids droop…")
    else panic("she never dozed")
  expect seconds.is_near(8.6, 0.05)
}

fn has_set_off(before: World, now: World) -> Bool {
  match now.wyvern.activity {
    :clambering(_) => before.wyvern.activity is not :clambering(_)
    :hanging(_) => before.wyvern.activity is not :hanging(_)
    else => false
  }
}

test "no caption flashes past, unless a fall, a clamber or a hang cuts it short" {
  var world = World(), narrator = Narrator(World()), steps_shown = 1000
  world.wind.setting = each(12, 20)
  frames = film(edit world, 60.0)
  for i, frame in frames {
    before = narrator.caption
    narrator.observe(frame)
    steps_shown += 1
    if frame.wyvern.activity is :falling(_) { expect narrator.caption == describe(frame) }
    if narrator.caption == before { continue }
    expect steps_shown >= 84
      or frame.wyvern.activity is :falling(_)
      or has_set_off(frames[i - 1], frame)
    steps_shown = 0
  }
}

// Checks that each caption comes up neither sooner nor later than it should. The frames are one
// step apart, so 60 of them make half a second and 84 make 0.7. After rounding, 2.2 takes 265.
fn expect_timely_captions(frames: [World]) {
  truths = frames.map(frame => describe(frame))
  var narrator = Narrator(frames[0]), due = 0
  for i in 1..frames.size {
    before = narrator.caption
    narrator.observe(frames[i])
    is_fall = frames[i].wyvern.activity is :falling(_) | :missed
    has_lasted = i >= 60 and truths[i - 60..i].all(truth => truth == truths[i])
    is_ready = i >= due and (has_lasted or truths[i] is not :waiting | :dozing)
    is_urgent = is_fall or has_set_off(frames[i - 1], frames[i])
    expect narrator.caption == if is_urgent or is_ready { truths[i] } else { before }
    if narrator.caption != before {
      due = i + (if is_fall { 265 } else { 84 })
    }
  }
}

test "whatever is done to her, each caption comes up just when it should" (
  wind: WindSpeed,
  script: List<(Deed, u8)>,
) {
  set_time_limit(120s)
  var world = World(), frames: List<World> = [World()]
  world.wind.setting = wind
  frames.append(film(edit world, 3.0))
  for (deed, pause) in script { frames.append(film_after(edit world, deed, pause)) }
  frames.append(film(edit world, 5.0))
  expect_timely_captions(frames)
}

test "when she lets go beside a perch that's level for a moment, the caption allows for it" {
  var world = World()
  world.wind.setting = 11
  loop {
    expect world.wind.seconds < 1200.0
    was = copy world.wyvern.activity
    world.step()
    :hanging(here) = was else continue
    is_any_level =
      all_perches.any(perch => here.strides_to(perch) <= 5 and is_level(world.turbine.rotor, perch))
    if world.wyvern.activity == :falling(:gave_up) and is_any_level { break }
  }

  expect describe(world).words == "Nothing in reach will stay level. She lets go."
}

// Whether what a caption says is so, in the step that brings it up. A new caption needs a row here.
fn is_true(caption: Str, before: World, world: World) -> Bool {
  her = world.wyvern
  feet = her.feet.loads().size
  is_tail_held = world.surroundings().tail_pull is not none
  is_perch_level = her.feet.left is some(perch) and is_level(world.turbine.rotor, perch)

  // This is what she knew when she decided.
  outlook = before.wyvern.outlook(Surroundings { ..before.surroundings(), wind: world.wind })
  match caption {
    "That is her tail. She digs her claws in." => is_tail_held and feet > 0
    "She is not a kite." => is_tail_held and feet == 0
    "She's fast asleep." => feet == 2 and her.is_asleep()
    "She clings on with both feet." => feet == 2 and her.feet.force.length() > 8000.0
    "This will do. Her eyelids droop…" => feet == 2 and is_perch_level
    "She waits for her perch to come level." => feet == 2 and not is_perch_level
    "She clambers toward a better perch." => feet > 0 and her.activity.goal() is not none
    "She hangs by one foot." => feet == 1 and her.activity.goal() is none
    "That was more than she could hold!" => feet == 0 and her.activity == :falling(:torn_off)
    "Nothing in reach will stay level. She lets go." =>
      feet == 0 and choice.prospects(outlook).all(prospect => prospect.level_tenths < 12)
    "She circles back, eyeing the blades." => feet == 0 and her.activity.goal() is none
    "She's picked a perch, and swoops in." => feet == 0 and her.activity.goal() is not none
    "Too fast! She missed her perch." => feet == 0
      and before.wyvern.activity is :landing(perch)
      and outlook.rotor.spin.abs() * perch.radius() > 13.0
    else => false
  }
}

test "in ten minutes of wind and mischief, every caption comes up, and is true when it does" {
  set_time_limit(120s)
  var world = World(), captions = Set<Text>(), last = ""
  for second in 0..600 {
    world.wind.setting = [11, 12, 14, 21, 24][second / 120]
    if second % 47 == 0 { world.hand.tug_tail() }
    if second % 7 == 0 and world.wyvern.activity is :landing(_) {
      world.hand.fling_rotor(1.0, world.turbine)
    }

    for _ in 0..120 {
      before = copy world
      world.step()
      caption = describe(world).words
      if caption == last { continue }
      last = caption
      captions.add(caption)
      if not is_true(caption, before, world) { panic("{caption} is false at {second} s") }
    }
  }

  expect captions.size == 13
}
