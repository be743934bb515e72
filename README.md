# Wyvern on the Turbine

A wyvern is determined to sleep on a tall, flexible wind turbine, and you're there to make that
hard. Her weight stalls the rotor, reverses it and sets the tower swaying. As her perch tips she
clambers to another, hangs by one foot, or lets go and circles back. It's a web page of HTML and
SVG, written in Stet. Stet's pages are experimental, and this one has only been tried in Chromium.

    stet run --watch    # serves it at http://127.0.0.1:8080
    stet test           # runs the tests, some of them in Chromium
    stet prove          # proves the claims
    stet release        # writes the site to site/dist

## How to use it

- **Drag or flick a blade, drag the tower, or pull her tail,** with a mouse or a finger. No key
  holds anything.
- **Letting go flings a blade if your hand has gone 6° round the hub in the last fifth of a second,**
  counting only since it last turned back. It's flung that way, at the speed of those last 6°.
  Otherwise it's only dropped. Your hand is timed by your own clock, even in a pause or slow motion.
- **A fling never brakes the rotor,** though holding a blade does. It leaves alone a rotor that's
  already faster. It aims for 43 rpm at most, or 57 if you flick a rotor that a gust has taken past 43.
- **Set the wind** with the slider. The buttons fling the rotor (B and F), call a gust (G) and tug
  her tail (T). Quick tugs add up, and add to a pull by hand, to 30 kN in all. A tap on her tail is
  one too, if it's under a quarter of a second by your own clock.
- **Read her mind** (M) to see her forecast for each perch in reach. While a perch is ringed, the
  discs are those that she picked it from, with the figures that they had then. They change when she
  picks again, as she does at each stride.
- **There's also slow motion** (S) **and a pause** (P), which ends when you grab something, or press
  for a fling, a tug or a gust.
- **The caption** follows her thinking, and her tail's comes first while it's held. Each stays for at
  least 0.7 of the world's seconds, or 2.2 after a fall or a miss. A fall, a miss, or the start of a
  clamber or a hang cuts that short, and during a fall one caption may replace another at once. That
  she's waiting or dozing off is only said once it has been so for half a second without a break, and
  until then the earlier caption stays.
- **Things to try** ticks itself off. A gale has to have blown for two seconds before a nap in it
  counts. A stall counts as the rotor stops, if the wind is then set to 4 m/s or more. She has to
  have come aboard a running rotor, which is about 5 rpm, and had no help from your hand. A stop in a
  lighter wind earns nothing, and the rotor has to run again before the next one can. Start over and
  a reload both keep the ticks.
- **Only the panel scrolls,** as far as its last line, and keys scroll it once the focus is in it.
  Whatever is ticked, the whole scene stays in view, with the scoreboard in a watch. That's only
  tested, on twelve sizes of window. The panel goes under the scene on an upright phone, or in any
  window under 448 pixels wide, as a zoomed one may be.
- **The smallest window is 240 by 208 pixels, and the largest text is 32.** Text that's larger than
  the usual 16 needs a window that's larger in proportion: 360 by 312 at 24, or 480 by 416 at 32.
  Within that, every figure on the scoreboard can be read, the tools cover neither each other, the
  title nor the scoreboard, and nothing runs off the side or scrolls sideways. That's only tested, on
  about a hundred windows. A test can't enlarge the text, so 20, 24 and 32 were tried by hand.

## Going back

In free play, **Go back 5 seconds** (R) puts everything back as it was five of the world's seconds
ago: her, the turbine, the wind and its slider, the cottages, the caption, the chart and the figures.

- **What you did since is undone,** even if you did it at that very moment, as you can in a pause. A
  fling, a tug or a gust that was already under way carries on.
- **It stops at the moment that the scene began afresh, or that it last went back to.** So pressing
  it again soon after shows the same moment again.
- **Afterwards nothing is held.** That's no fling or tug, and it takes a new press to hold again.
- **Pause, Slow motion and Read her mind stay as they're set.** In a pause, the earlier scene and her
  forecasts for it are drawn at once. The two hints for a newcomer don't come back.
- **The ticks stay,** but time that's been undone doesn't count toward a new one.
- **A watch refuses it.** There the button is dimmed, and a press only says "No going back in a watch".

Where a fifth tool won't fit in their row, Go back sits under it, and so does Start over where a
fourth won't. They keep clear of her as she first sleeps, except in a very low window. That's only
tested, on fourteen sizes of window.

## The night watch

The page opens in free play, where nothing costs anything. **Night watch** (N) starts a game from
the opening scene: keep the village lit for 120 seconds. N begins again, and Start over returns to
free play. Neither records a score. Every time here is the world's, so a pause or slow motion
stretches them all alike. She and the turbine follow the same rules in both, and ticks are earned in
both.

- **Each watch says what it's for.** "Keep the village lit until dawn" shows for its first five
  seconds, where the wind's changes are announced. A screen reader is told of both alike.
- **The night sets the wind:** 8 m/s, then 12 at 30 seconds, 4 at 60 and 15 at 90. Each change is
  announced five seconds ahead.
- **Each lit cottage earns a point a second.** Fractions add up, and the total is rounded down.
- **You have 6 strength,** which comes back at 1 every five seconds while nothing is held. It's shown
  rounded down to a tenth, so you can always pay what it says.

  | What you do | Cost |
  |-|-|
  | Fling by button or key, or take hold of a blade | 3 |
  | Call a gust | 2, or nothing while a called one is still blowing |
  | Tug her tail, or take hold of it or of the tower | 1 |
  | Hold on after the first second | 1 a second |
  | Flick or tap as you let go | nothing more |

- **What can't be paid for in full is refused,** and ends no pause. A hold that can't be paid for
  opens with no fling or tug, and it takes a new press to hold again. A gust that costs nothing isn't
  refused, so it ends a pause, as it does in free play.
- **At dawn** the hand opens and the score is final. A card gives the rank: A dark night, Candle
  bearer from 300, Lamplighter from 600, or Warden of the Wind from 800. It says "New best" for a
  first finished watch, or one with more whole points than the best. There, N starts another watch
  and Escape returns to free play. The world goes on behind the card, out of your reach.
- **The best score and the ticks are kept** in the browser, and shared by its tabs. If either can't
  be read, that one starts afresh. If nothing can be kept, the page says so, and they last until a
  reload.

## The rules, and what's proved

These rules must always hold. What's called proved is proved for every input, whatever the wind and
your hand do, and none of it is left to a check at run time. The claims are in site/src/rules.

**The proofs cover the simulation, and not the page around it.** So for every rule it's only tested
that a pointer, a button or a key makes the move that it should, and that the page draws what the
simulation says: her, the cottages, the caption and the figures. So is that the page runs the world
at 120 steps a second. Every time here but your hand's is the world's, which slow motion, a pause, a
hidden tab and a screen with under ten frames a second all hold back.

### Her and the turbine

1. **Each foot grips at most one perch.**
   - *Proved:* She rests with both feet on her perch, and hangs by one. In a stride she grips only
     its two ends, and in the air nothing.
   - *Only tested:* When each foot moves within a stride.
2. **She lets go when the force exceeds her grip,** which is 12 kN for each foot that's gripping.
   - *Proved:* She's never left holding more, and no smaller force tears her off. Her only other way
     off is to give up a hang.
   - *Only tested:* Working out that force.
3. **She picks the reachable perch predicted to stay level longest.**
   - *Proved:*
     - Every stride and landing that she begins is toward that perch, and she lands on no other. Of
       equals she takes the nearest, or from the air the one closest to the hub.
     - A perch is in reach if it's within five strides or, from the air, moving at 13 m/s or less.
     - A perch's forecast is how long it stays level, up to 12 seconds, as she imagines the rotor
       turning. It has to come level within three seconds of her arrival.
     - She can't foresee a gust or a hand. She knows only the rotor as it is, the steady wind, where
       she is, and whether a blade is held.
     - When she decides on both feet, she clambers if the best perch is another and would last 1.2
       seconds, and not otherwise. She begins no stride while she's clinging on.
   - *Only tested:* That her forecasts are any good: how she imagines the rotor turning, and how a
     blade's slope is worked out. Also when she stops to decide, that she doesn't in her sleep, and
     when she stops circling to land.
4. **Her weight acts on the turbine only while she's touching it.**
   - *Proved:* With no foot on it, the turbine moves exactly as if she weren't there. While she's
     resting, clambering or hanging, she has a foot on it and doesn't fly. The turbine then takes the
     whole force on her feet, at the perches that they grip.
   - *Only tested:* How far that turns the rotor and bends the blades and the tower, and that her
     body stays within a leg's stretch of the perch.
5. **She never takes hold from the air of a perch that's moving faster than 13 m/s,** not counting
   any sway.
   - *Proved:* That, and how a landing ends if her tail is free. She misses a faster perch. She takes
     hold of any other if she's within 2.8 meters, though the jolt may tear her off at once.
   - *Only tested:* That her flight gets her there, and what follows a miss.
6. **While her tail is held or tugged, she begins no stride and no landing, and doesn't land.**
   - *Proved:* That, and that she finishes the stride that she's in and waits there, unless she's
     torn off. A tug starts with 0.9 seconds to run, and nothing else that your hand does cuts it
     short.
   - *Only tested:* That a tug really lasts that long, how hard a tug or a haul pulls her, and that
     she sets out again once she's free.
7. **No hang by one foot lasts 4 seconds, whatever is done to her.**
   - *Proved:* That, of each hang by itself. When she decides in a hang, she does so as "What the
     brief left open" says.
   - *Only tested:* When she stops to decide, and that she has a quarter of a second on both feet
     before she hangs again.
8. **While she's clambering or hanging, the caption never says that she's asleep, dozing off, waiting
   or clinging on with both feet.**
   - *Proved:* The caption is then the one for what she's doing, or else the one about her tail.
   - *Only tested:* Which of those two it is, and their words.

### Flings, her mind and the ticks

1. **A fling only ever pushes the way that your hand was going, or that its button says, and a still
   hand flings nothing.**
   - *Proved:* With no blade held, your hand only turns the rotor by a fling, and only the way of that
     fling. A button's fling goes the way that it's asked to, if the rotor's speed is a number at all.
     Otherwise only letting go begins one, if the last move that was recorded in that hold came in the
     last quarter of a second, and never against that move.
   - *Only tested:* Recording each move's angle round the hub, and its time. Also that a flick does
     fling, how fast, and that it speeds up a rotor that's slower.
2. **While a perch is ringed, no disc shows more than its own.**
   - *Proved:* While she's making for a perch, the forecasts to be shown are those that she picked it
     from. Hers is among them, and none is longer. Going back puts them back.
   - *Only tested:* That the ring and the discs are drawn from those, in every frame.
3. **She and the turbine move the same with Read her mind on or off.** That's only tested.
4. **"Let her stall the rotor" is only ticked as the rotor stops, with the wind then set to 4 m/s or
   more.**
   - *Proved:* A stall is seen in no other step.
   - *Only tested:* Which of those stops count, and that the page then ticks it.

### In a night watch

1. **Nothing that you do moves her, the turbine or the wind unless it's paid for, and strength stays
   between 0 and 6.**
   - *Proved:*
     - A move is allowed if you can pay for it, and is then paid for in full. The slider and going
       back are always refused, and so is every move after dawn. A refusal changes nothing.
     - A move that costs nothing doesn't change the wind or lengthen a hold. If your hand is empty,
       it starts no hold, fling or tug either, and moving an empty hand pushes nothing.
     - A hold is paid for as long as it lasts, or else the hand opens with no fling or tug.
     - Strength stays between 0 and 6, and comes back only to an empty hand.
   - *Only tested:* The prices, that taking hold pays for one second, the times of the night's winds
     and what ends a pause. Also that a move that's paid for does just what it does in free play.
2. **The score is just the light that the village got in that watch, so it never falls, and never
   passes 1,200.**
   - *Proved:* It starts at 0, and gains a point a second for each cottage that counts as lit, for
     120 seconds. Nothing else changes it.
   - *Only tested:* How the rotor's power decides which cottages count as lit, and the ranks.
3. **The best score never falls, and only a finished watch changes it.**
   - *Proved:* Recording a watch changes the best if that watch is finished and is the first or beats
     it, and not otherwise. Taking in another tab's best keeps the higher of the two.
   - *Only tested:* That the page records each watch at dawn, and the saving and loading. A best
     that's erased or spoiled in the browser is gone after a reload.

### When you go back

1. **If nothing was held at the moment that you go back to, she and the turbine go on just as they
   would have if you'd touched nothing since.**
   - *Proved:* In free play it goes back five seconds, or as far as it may. She, the turbine, the
     wind, the caption, the chart and the progress toward a tick are exactly as they were then. So is
     your hand, except that it has let go of anything that it held, with no new fling or tug.
   - *Only tested:* That the pointer then does nothing until a new press, and that Pause, Slow motion
     and Read her mind stay as they're set.
2. **Going back never takes away a tick.** That's only tested.
3. **If you never go back, it makes no difference that you could.** It's proved that the five seconds
   that are kept have no effect on what happens next.

### Everything else

The rest is only tested: the motion of the rotor, blades and tower, her flight, the drawing, the
layout, the readings, the other captions and the controls. Her forecast is tested against a plain
model that shares no code with it, and against what then really happens. Five tests do random things
to her in free play, and check that:

- the turbine bears all of her weight that isn't accelerating her;
- the things to try agree with what the page shows;
- each caption comes up when it should;
- nothing flies apart, and she's asleep again within 90 seconds of being left in a light breeze;
- going back at random ends just like a replay of the moves that weren't undone.

## What the brief left open

- There are seven perches on each blade, and none on the hub or the tower. Both feet can share one.
- A perch is *level* within 32°. It's *reachable* within five strides or, from the air, if it's
  moving at 13 m/s or less. That's the speed at which the rotor carries it, without any sway.
- The 13 m/s applies when she picks a perch, and again when she takes hold. If it's faster by then
  she misses it, circles and picks again, and the caption says so for about two seconds.
- Her forecast covers up to 12 seconds of level time, and she'll wait three for that to begin. It
  counts her own weight, but can't foresee a gust or a hand. She expects a rotor that's held to go
  on just as it is, and takes one that's doing under about 1 rpm to be still. Of equal perches she
  takes the nearest, or from the air the one closest to the hub.
- If even the best perch would last under 1.2 seconds, she doesn't clamber. Once her own has tipped
  she hangs by one foot. After 1.2 seconds of that, if a perch in reach is worth having, she hauls
  herself back onto both feet on her own perch. Otherwise she lets go after 3.5 seconds and a moment
  to think. A hand on her tail doesn't lengthen a hang, and too much force tears her off at any
  moment.
- If her tail is held, she breaks off a landing, or finishes her stride and waits there on both
  feet. Once it's free, she picks afresh from where she is. A tug, by button, key or tap, counts as
  holding it for the 0.9 seconds that it lasts.
- She chooses nothing new while she's asleep or clinging on, except to end a hang. In the air she
  passes in front of the turbine, and never collides with it.
- The turbine is far springier than a real one, and faces you though the wind blows from the left.

## The code

- site/src/rules has the simulation, with no vars or views. Start at world.stet, which steps it 120
  times a second, and is the only file that can change her or the turbine. The claims on those two
  are there and in wyvern.stet, mind.stet, choice.stet, forecast.stet, perch.stet, feet.stet,
  turbine.stet, wind.stet, hand.stet and report.stet.
- stroke.stet decides whether letting go is a flick, and sights.stet recognizes the things to try.
- forecast.tests has the plain model of her forecast, with its own copy of the physics. A deliberate
  change to the rotor, her weight or her wings has to be made there too.
- game.stet wraps the world, and every move of the visitor's goes through it, in free play too. A
  watch's claims are there and in watch.stet, best.stet, hand.stet and timeline.stet.
- timeline.stet wraps the game, and keeps its last five seconds. Anything new that changes with the
  world's time belongs in its `Snapshot`, or going back will miss it. The claims on going back
  are there.
- site/src/play.stet has the page's state and its frame loop, and site/src/views draws it. kept.stet
  saves the best score and the ticks, whose types are recorded in saved/.

It uses Stet's look, icons, dialog, shortcuts, toasts and tooltips. It leaves out extra/zoomable and
extra/gestures, since they move a whole picture, and here a drag has to take hold of something in it.
A watch's four notices aren't toasts. Its aim and the wind's have to last five of the world's
seconds, and all four belong beside the turbine.
