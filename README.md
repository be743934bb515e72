# Wyvern on the Turbine

This page is a toy for fantasy fans. A wyvern is determined to sleep on a tall, flexible wind
turbine, and you're there to make that hard. Her weight stalls the rotor, reverses it and sets the
tower swaying. As her perch tips she clambers to another, hangs by one foot, or lets go and circles
back. While the rotor turns forward, it lights the village below.

## Run it

The page is HTML and SVG, written in Stet. Stet's pages are experimental, and this one has only been
tried in Chromium.

    stet run --watch    # serves it at http://127.0.0.1:8080
    stet test           # runs the tests, some of them in Chromium
    stet prove          # proves the claims
    stet release        # writes the site to site/dist

## A first visit

1. **Press P to pause, and click Start over,** which is the fourth tool at the scene's top right.
   She's fast asleep, and her weight holds the rotor still. The pause keeps the wind from waking her
   before you do.
2. **Press F to fling the rotor forward.** The pause ends, and all ten cottages light up. She clings
   on, clambers, and is torn off within three seconds. "Light the whole village" and "Shake her
   loose" are ticked under Things to try.
3. **Leave her alone.** She circles, and lands about 12 seconds after your fling. By 25 seconds she's
   asleep again, the village is dark, and "Let her stall the rotor" is ticked.
4. **Press M to read her mind.** Each perch in her reach shows how many seconds she expects it to
   stay level.
5. **Press N for a night watch,** a game in which you keep the village lit until dawn. Now F costs 3
   of your 6 strength. Start over takes you back to free play.

## How to play

You can drag or flick a blade, drag the tower, or pull her tail, with a mouse or a finger. The slider
sets the wind, and each of the Things to try has a hint. Most buttons have a key too.

| Key | Button |
|-|-|
| B, F | Fling back, Fling forward |
| G | Call a gust |
| T | Tug her tail |
| M | Read her mind |
| S, P | Slow motion, Pause |
| R | Go back 5 seconds |
| N | Night watch |

## What's proved, and what's only tested

**The main rules of the simulation are proved.** Each foot grips at most one perch, and she lets go
when the force exceeds her grip. She picks the reachable perch that she expects to stay level
longest, and weighs on the turbine only while she's touching it. In a watch, you can't do what you
can't pay for, and the score is just the cottages that counted as lit. Going back puts her and the
turbine exactly as they were. These hold for every input, whatever the wind and your hand do, and
none of that is left to a check at run time.

**The page around the simulation is only tested.** That includes whether a pointer, a button or a
key makes the move that it should, whether the page draws what the simulation says, and whether it
runs the world at the right speed. The layout and the saving are only tested too.

**So is whether she moves believably.** No proof covers the motion of the rotor, the blades and the
tower, her flight, or how good her forecasts are. Those forecasts are compared with a plain model
that shares no code with them, and with what then really happens. Many tests play at random, and
check among other things that:

- the turbine bears all of her weight that isn't accelerating her;
- nothing flies apart, and she's asleep again within 90 seconds of being left in a light breeze;
- each caption comes up when it should, and the things to try agree with what the page shows;
- a watch goes as free play would with only the moves that were paid for;
- going back at random ends just like a replay of the moves that weren't undone.

## The exact rules

These must always hold, and they settle what the brief in SPEC.md left open. Each line that's marked
*Proved* says just how far a proof goes, and the rest is only tested.

The world goes at 120 steps a second. Every time here is the world's, unless it's said to be by your
own clock. Slow motion, a pause, a hidden tab and a screen with under ten frames a second all hold
the world's time back.

### Her and the turbine

There are seven perches on each blade, and none on the hub or the tower. A perch is *level* within
32°. The turbine is far springier than a real one, and faces you though the wind blows from the left.
In the air she passes in front of it, and never collides with it.

1. **Each foot grips at most one perch,** and both can share one.
   - *Proved:* She rests with both feet on her perch, and hangs by one. In a stride she grips only
     its two ends, and in the air nothing.
   - *Only tested:* When each foot moves within a stride.
2. **She lets go when the force exceeds her grip.**
   - *Proved:* Her grip is 12 kN for each foot that's gripping. She's never left holding more,
     whatever she's doing, and no smaller force tears her off. Her only other way off is to give up a
     hang.
   - *Only tested:* Working out that force.
3. **She picks the reachable perch predicted to stay level longest.**
   - *Proved:*
     - Every stride and landing that she begins is toward that perch, and she lands on no other. Of
       equals she takes the nearest, or from the air the one closest to the hub.
     - A perch is in reach if it's within five strides or, from the air, slow enough for rule 5.
     - A perch's forecast is how long it stays level, up to 12 seconds, as she imagines the rotor
       turning. It has to come level within three seconds of her arrival.
     - She can't foresee a gust or a hand. She knows only the rotor as it is, the steady wind, where
       she is, and whether a blade is held.
     - When she decides on both feet, she clambers if the best perch is another and would last 1.2
       seconds, and not otherwise. She begins no stride while she's clinging on.
   - *Only tested:*
     - How she imagines the rotor turning, and how a blade's slope is worked out. She counts her own
       weight. She expects a rotor that's held to go on just as it is, or to be still if it's doing
       under about 1 rpm.
     - When she stops to decide, and when she stops circling to land. She chooses nothing new while
       she's asleep or clinging on, except to end a hang.
4. **Her weight acts on the turbine only while she's touching it.**
   - *Proved:* With no foot on it, the turbine moves exactly as if she weren't there. While she's
     resting, clambering or hanging, she has a foot on it and doesn't fly. The turbine then takes the
     whole force on her feet, at the perches that they grip.
   - *Only tested:* How far that turns the rotor and bends the blades and the tower, and that her
     body stays within a leg's stretch of the perch.
5. **She never takes hold from the air of a perch that's moving faster than 13 m/s.** That's the
   speed at which the rotor carries it, without any sway.
   - *Proved:* The limit applies when she picks a perch, and again when she takes hold. With her tail
     free, she misses a perch that's faster by then. She takes hold of any other if she's within 2.8
     meters, though the jolt may tear her off at once.
   - *Only tested:* That her flight gets her there, and that after a miss she circles and picks again.
6. **While her tail is held or tugged, she begins no stride and no landing, and doesn't land.**
   - *Proved:* That, so she breaks off a landing. She finishes the stride that she's in and waits
     there on both feet, unless she's torn off. A tug starts with 0.9 seconds to run, and nothing else
     that your hand does cuts it short.
   - *Only tested:* That a tug really lasts that long, and that she picks afresh from where she is
     once she's free.
7. **No hang by one foot lasts 4 seconds,** even with a hand on her tail.
   - *Proved:* That, of each hang by itself, and what she does when she decides. She hangs if her
     perch has tipped and none in reach would last 1.2 seconds. After hanging for 1.2 seconds, she
     hauls herself back onto both feet on her own perch if one in reach would. Otherwise she lets go
     after 3.5 seconds and a moment to think.
   - *Only tested:* When she stops to decide, that a hand on her tail doesn't lengthen a hang, and
     that she has a quarter of a second on both feet before she hangs again.

### Your hand

- **Letting go flings a blade if your hand has gone 5.7° in the last fifth of a second,** counting
  only since it last turned back. It's flung that way, at the speed of those last 5.7°. Otherwise
  it's only dropped. The angle is a tenth of a radian, measured round where the hub would be if the
  tower were upright. The time is by your own clock, even in a pause or slow motion.
- **A fling never brakes the rotor,** though holding a blade does. It speeds up a slower rotor, and
  leaves a faster one alone. It aims for 43 rpm at most, or 57 if you flick a rotor that a gust has
  taken past 43.
  - *Proved:* With no blade held, your hand only turns the rotor by a fling, and only the way of that
    fling. A button's fling goes the way that it's asked to, if the rotor's speed is a number at all.
    Otherwise only letting go begins one. It's never against the last move that was recorded in that
    hold, and never if that move is a quarter of a second old.
  - *Only tested:* Recording each move's angle and time, and that a flick does fling, and how fast.
- **Quick tugs add up,** and add to a pull by hand, to 30 kN in all. A tap on her tail is a tug too,
  if it's under a quarter of a second by your own clock.
- **No key holds anything.**
- **A pause ends** when you grab something, press for a fling, a tug or a gust, or start a watch.

### What the page shows

- **While a perch is ringed, Read her mind shows the discs that she picked it from,** with the figures
  that they had then. They change when she picks again, as she does at each stride.
  - *Proved:* Those are the forecasts to be shown. Hers is among them, and none is longer.
  - *Only tested:* That the ring and the discs are drawn from them in every frame, and that she and
    the turbine move the same with Read her mind on or off.
- **The caption follows her thinking,** and her tail's comes first while it's held. Each stays for at
  least 0.7 seconds, or 2.2 after a fall or a miss. A fall, a miss, or the start of a clamber or a hang
  cuts that short, and during a fall one caption may replace another at once. That she's waiting or
  dozing off is only said once it has been so for half a second without a break, and until then the
  earlier caption stays.
  - *Proved:* While she's clambering or hanging, the caption is the one for that or the one about her
    tail. So it never says then that she's asleep, dozing off, waiting or clinging on.
- **Things to try ticks itself off,** in free play and in a watch. Start over and a reload both keep
  the ticks. A gale has to have blown for two seconds before a nap in it counts.
- **A stall counts only if she stops a running rotor by herself.** It has to have been running, at
  about 5 rpm or more, as she came aboard, and your hand mustn't have helped. After a stop, it has to
  run again before the next can count.
  - *Proved:* A stall is seen only in the step that the rotor stops in, and only if the wind is then
    set to 4 m/s or more.

### Going back

- **In free play, Go back puts everything as it was five seconds ago.** What you did since is undone,
  even if you did it at that very moment, as you can in a pause. It stops at the moment that the scene
  began afresh, or that it last went back to, so pressing it again soon shows the same moment again.
  - *Proved:* She, the turbine, the wind, the caption, the chart, the forecasts that she picked from
    and the progress toward a tick are exactly as they were then. So is your hand, with any fling or
    tug that was under way, except that it has let go of anything that it held. That's no new fling
    or tug. If nothing was held, all goes on just as it would have if you'd touched nothing since.
  - *Only tested:* That the slider, the cottages and the figures follow, and that it takes a new press
    to hold again.
- **If you never go back, it makes no difference that you could.**
  - *Proved:* The past that's kept has no effect on what happens next.
- **Pause, Slow motion and Read her mind stay as they're set.** In a pause, the earlier scene and her
  forecasts for it are drawn at once. The two hints for a newcomer don't come back.
- **It never takes away a tick,** but time that's been undone doesn't count toward a new one.

### The night watch

The page opens in free play, where nothing costs anything. Night watch starts a game of 120 seconds
from the opening scene, in which she and the turbine follow the same rules. N begins again, and Start
over returns to free play. Neither records a score.

- **Each watch says what it's for.** "Keep the village lit until dawn" shows for its first five
  seconds, where the wind's changes are announced. A screen reader is told of both alike.
- **The night sets the wind:** 8 m/s, then 12 at 30 seconds, 4 at 60 and 15 at 90. Each change is
  announced five seconds ahead.
- **You have 6 strength,** which comes back at 1 every five seconds. It's shown rounded down to a
  tenth, so you can always pay what it says.

  | What you do | Cost |
  |-|-|
  | Fling by button or key, or take hold of a blade | 3 |
  | Call a gust | 2, or nothing while a called one is still blowing |
  | Tug her tail, or take hold of it or of the tower | 1 |
  | Hold on after the first second | 1 a second |
  | Flick or tap as you let go | nothing more |

- **Nothing that you do moves her, the turbine or the wind unless it's paid for.**
  - *Proved:*
    - A move is allowed if you can pay for it, and is then paid for in full. The slider and going back
      are always refused, and so is every move after dawn. A refusal changes nothing.
    - A move that costs nothing doesn't change the wind or lengthen a hold. If your hand is empty, it
      starts no hold, fling or tug either, and moving an empty hand pushes nothing.
    - A hold is paid for as long as it lasts, or else the hand opens with no fling or tug.
    - Strength stays between 0 and 6, and comes back only to an empty hand.
  - *Only tested:* The prices, that a move that's paid for does just what it does in free play, and
    that it takes a new press to hold again once the hand has opened.
- **A refusal ends no pause,** though a gust that costs nothing does, since it isn't refused. The page
  says "Not enough strength", or for Go back, whose button is dimmed, "No going back in a watch". Each
  stays for 1.5 seconds by your own clock, or until a new game.
- **The score is just the light that the village got in that watch.**
  - *Proved:* It starts at 0, and gains a point a second for each cottage that counts as lit. Fractions
    add up, and the total is rounded down. Nothing else changes it, so it never falls, never passes
    1,200, and is final at dawn.
  - *Only tested:* How the rotor's power decides which cottages count as lit.
- **At dawn the hand opens, and a card gives the rank:** A dark night, Candle bearer from 300,
  Lamplighter from 600, or Warden of the Wind from 800. It says "New best" if the watch set one. There,
  N starts another watch and Escape returns to free play. The world goes on behind the card, out of
  your reach.
- **The best score never falls, and only a finished watch changes it.**
  - *Proved:* Recording a watch changes the best if that watch is finished and is the first or has more
    whole points, and not otherwise. Taking in another tab's best keeps the higher of the two.
  - *Only tested:* That the page records each watch at dawn.
- **The best score and the ticks are kept** in the browser, and shared by its tabs. If either is erased
  or can't be read, that one starts afresh at a reload. If nothing can be kept, the page says so, and
  they last until a reload.

### The layout

- **Only the panel scrolls,** as far as its last line, and keys scroll it once the focus is in it.
  Whatever is ticked, the whole scene stays in view, with the scoreboard in a watch. That's tested in
  twelve windows. The panel goes under the scene on an upright phone, or in any window under 448
  pixels wide, as a zoomed one may be.
- **The smallest window is 240 by 208 pixels, and the largest text is 32.** Text that's larger than
  the usual 16 needs a window that's larger in proportion: 360 by 312 at 24, or 480 by 416 at 32.
  Within that, every figure on the scoreboard can be read, the tools cover neither each other, the
  title nor the scoreboard, and nothing runs off the side or scrolls sideways. That's tested in about
  a hundred windows. A test can't enlarge the text, so 20, 24 and 32 were tried by hand.
- **Where a fifth tool won't fit in their row, Go back sits under it,** and so does Start over where a
  fourth won't. They keep clear of her as she first sleeps, except in a very low window. That's tested
  in 24 windows.

## The code

**site/src/rules has the simulation and all the claims,** with no vars or views. It has three layers.

- world.stet is the place to start. It steps the wind, the turbine and her, at the rate in clock.stet,
  and is the only file that can change her or the turbine.
  - wyvern.stet moves her, and wyvern_claims.stet spells out its claims in the order of the seven rules
    above. She decides by mind.stet, choice.stet and forecast.stet, and grips by feet.stet.
  - hand.stet is the visitor's hand, and stroke.stet decides whether letting go is a flick.
- game.stet wraps the world, and every move of the visitor's goes through it, in free play too. A
  watch's rules are there and in watch.stet, cottages.stet and best.stet.
- timeline.stet wraps the game, and keeps its last five seconds. Anything new that changes with the
  world's time belongs in its `Snapshot`, or going back will miss it. The caption (narrator.stet), the
  chart (history.stet) and the things to try (sights.stet) are there now. The figures need no past,
  and are in readings.stet.

**site/src has the page's state.** play.stet holds the timeline and runs the frame loop. The visitor
reaches it through pointer.stet and commands.stet, and refusals.stet says why something wasn't done.
kept.stet saves the best score and the ticks, whose types are recorded in saved/.

**site/src/views draws it,** and app.stet puts the views together. Each view's styles are beside it,
and site/style.css lays out the page. The top of toolbar.css lists the tools' arrangements.

**The tests are in .tests files,** most of them beside the file that they test.

- The rules' tests share rules/visitor.tests, which has the random visitor (`Deed`) and the way to drag
  a blade (`Drag`). rules/world.tests has `film`, which runs a world, and some worlds to start from.
- The page's tests share site/src/helpers.tests, which opens the page and reads it back. Beside it,
  layout.tests has the list of windows and the checks on what fits in them, flinging.tests and
  going_back.tests cover those two features, and app.tests follows the first visit above.
- The plain models are kept apart from the code that they check, so don't merge them. They're in
  forecast.tests, timeline.tests (`replayed`), game.tests (`price`) and narrator.tests
  (`expect_timely_captions`). The first has its own copy of the physics, so a deliberate change to the
  rotor, her weight or her wings has to be made there too.

The page uses Stet's look, icons, dialog, shortcuts, toasts and tooltips. It leaves out extra/zoomable
and extra/gestures, since they move a whole picture, and here a drag has to take hold of something in
it. A watch's four notices aren't toasts. Its aim and the wind's have to last five of the world's
seconds, and all four belong beside the turbine.
