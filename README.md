# Wyvern on the Turbine

A wyvern is determined to sleep on a tall, flexible wind turbine, and you're there to make that
hard. Her weight stalls the rotor, reverses it and sets the tower swaying. As her perch tips she
clambers to another, hangs by one foot, or lets go and circles back. It's a web page of HTML and
SVG, written in Stet. Stet's pages are experimental, and this one has only been tried in Chromium.

    stet run --watch    # serves it at http://127.0.0.1:8080
    stet test           # runs the tests, some of them in Chromium
    stet prove          # proves the claims
    stet release        # writes the site to site/dist

## An open question

**Should there be any going back in a night watch?** The ticket for Go back 5 seconds doesn't mention
the watch. There it would move her for nothing and lower the score, which the watch's first two
rules forbid. So a watch refuses it. To allow it, those two rules would have to change, and you'd
have to say whether such a watch can set a best.

## How to use it

- **Drag or flick a blade, drag the tower, or pull her tail,** with a mouse or a finger. A blade is
  flung if your hand is still moving as you let go, and only that way. No key holds anything.
- **Set the wind** with the slider. The buttons fling the rotor (B and F), call a gust (G) and tug
  her tail (T). Quick tugs add up, and add to a pull by hand, to 30 kN in all. A tap on her tail is
  one too, if it's under a quarter of a second by your own clock.
- **Read her mind** (M) to see her forecast for each perch in reach. There's also slow motion (S)
  and a pause (P), which ends when you grab something, or press for a fling, a tug or a gust.
- **The caption** follows her thinking, and her tail's comes first while it's held. Each stays for at
  least 0.7 of the world's seconds, or 2.2 after a fall or a miss. A fall, a miss, or the start of a
  clamber or a hang cuts that short. That she's waiting or dozing off is only said once it has been
  so for half a second without a break, and until then the earlier caption stays.
- **Things to try** ticks itself off. A gale has to have blown for two seconds before a nap in it
  counts. Start over and a reload both keep the ticks.
- **Only the panel scrolls,** as far as its last line, and keys scroll it once the focus is in it.
  Whatever is ticked, the whole scene stays in view, with the scoreboard in a watch. That's only
  tested, on twelve sizes of window. The panel goes under the scene on an upright phone, or in any
  window under 448 pixels wide, as a zoomed one may be.

## Going back

In free play, **Go back 5 seconds** (R) puts everything back as it was five of the world's seconds
ago: her, the turbine, the wind and its slider, the cottages, the caption, the chart and the figures.

- **What you did since is undone,** even if you did it at that very moment, as you can in a pause. A
  fling, a tug or a gust that was already under way carries on.
- **It stops at the moment that the scene began afresh, or that it last went back to.** So pressing
  it again soon after shows the same moment again.
- **Afterwards nothing is held.** That's no fling or tug, and it takes a new press to hold again.
- **Pause, Slow motion and Read her mind stay as they're set.** In a pause, the earlier scene and her
  forecasts for it are drawn at once. The two hints for a newcomer don't come back.
- **The ticks stay,** but time that's been undone doesn't count toward a new one.
- **A watch refuses it.** There the button is dimmed, and a press only says "No going back in a watch".

Three rules must always hold. Their claims are in timeline.stet.

1. **If nothing was held at the moment that you go back to, she and the turbine go on just as they
   would have if you'd touched nothing since.** It's proved that going back restores the moment 600
   steps ago, or the earliest that it may, exactly as it was before any move at that moment. If
   something was held, she, the turbine, the wind, the caption, the chart and the progress toward a
   tick are still restored exactly, and the hand is open, with no new fling or tug.
2. **Going back never takes away a tick.** That's only tested.
3. **If you never go back, it makes no difference that you could.** It's proved that what a step or
   a move does depends only on the present, and not on the past that's kept.

The way from the button or the key to going back, that the pointer then does nothing, and what's
drawn are only tested. So is that the five tools cover neither each other, the title, the scoreboard
nor her as she first sleeps, on ten sizes of window. Where a fifth won't fit in their row, Go back
sits under it.

## The night watch

The page opens in free play, where nothing costs anything. **Night watch** (N) starts a game from
the opening scene: keep the village lit for 120 seconds. N begins again, and Start over returns to
free play. Neither records a score. Every time here is the world's, so a pause or slow motion
stretches them all alike. She and the turbine follow the same rules in both, and ticks are earned in
both.

- **Each watch says what it's for.** "Keep the village lit until dawn" shows for its first five
  seconds, where the wind's changes are announced. A screen reader is told of both alike.
- **The night sets the wind:** 8 m/s, then 12 at 30 seconds, 4 at 60 and 15 at 90. Each change is
  announced five seconds ahead.
- **Each lit cottage earns a point a second.** Fractions add up, and the total is rounded down.
- **You have 6 strength,** which comes back at 1 every five seconds while nothing is held. It's shown
  rounded down to a tenth, so you can always pay what it says.

  | What you do | Cost |
  |-|-|
  | Fling by button or key, or take hold of a blade | 3 |
  | Call a gust | 2, or nothing while a called one is still blowing |
  | Tug her tail, or take hold of it or of the tower | 1 |
  | Hold on after the first second | 1 a second |
  | Flick or tap as you let go | nothing more |

- **What can't be paid for in full is refused,** and ends no pause. A hold that can't be paid for
  opens with no fling or tug, and it takes a new press to hold again. A gust that costs nothing isn't
  refused, so it ends a pause, as it does in free play.
- **At dawn** the hand opens and the score is final. A card gives the rank: A dark night, Candle
  bearer from 300, Lamplighter from 600, or Warden of the Wind from 800. It says "New best" for a
  first finished watch, or one with more whole points than the best. There, N starts another watch
  and Escape returns to free play. The world goes on behind the card, out of your reach.
- **The best score and the ticks are kept** in the browser, and shared by its tabs. If either can't
  be read, that one starts afresh. If nothing can be kept, the page says so, and they last until a
  reload.

Three rules must always hold. Their claims are in game.stet, watch.stet, best.stet, hand.stet and
timeline.stet.

1. **In a watch, nothing that the visitor does moves her, the turbine or the wind unless it's paid
   for, and strength stays between 0 and 6.** It's proved that:
   - Until dawn, a move is allowed just when its cost can be paid, and it's then paid in full. The
     slider never is allowed, and nor is anything after dawn. A refused move changes nothing.
   - Going back is refused just when there's a watch, and then changes nothing.
   - A move that takes no strength leaves the wind alone, lengthens no hold, and gives an empty hand
     no hold, fling or tug. Where an empty hand is makes no difference to its forces.
   - Each step of a hold is paid for, or else the hand opens with no fling or tug. Strength comes
     back only to an empty hand, and stays between 0 and 6.

   The prices, the length of the prepaid second, the night's timetable, what ends a pause and the way
   from a pointer or a key to a move are only tested. So is that a watch goes just as free play
   would, given only the moves that were paid for.
2. **The score is just the light that the village got in that watch, so it never falls, and never
   passes 1,200.** It's proved to start at 0, and to gain just the lit cottages at each of the
   watch's 14,400 steps, and nothing from a move or after dawn. The drawing lights its cottages by
   the same count. How that follows from the rotor's power, and the ranks, are only tested.
3. **The best score never falls, and only a finished watch changes it.** It's proved that recording
   a watch changes the best just when that watch is finished and is the first or beats it, and that
   taking in another tab's best leaves the higher of the two. That the page records each watch at
   dawn, and the saving and loading, are only tested. A best that's erased or spoiled in the browser
   is gone after a reload.

## The rules, and what's proved

The claims are in site/src/rules, and are proved for every input. Only world.stet can change the
wyvern or the turbine. The page's controls can change the wind and the hand, start a new world or go
back to an earlier one, and the proofs hold whatever the wind and the hand are. None is left to a
check at run time.

1. **Each foot grips at most one perch.** The type `Feet` has no room for more. She rests with both
   feet on her perch, hangs by one, grips only the two ends of a stride, and otherwise grips
   nothing. When each foot moves within a stride is only tested.
2. **She lets go when the force exceeds her grip,** which is 12 kN for each foot that's gripping.
   She's never left holding more, and no smaller force tears her off. Her only other way off is to
   give up a hang. Working out the force of her legs is only tested.
3. **She picks the reachable perch predicted to stay level longest.**
   - Of equals she takes the nearest, or from the air the one closest to the hub, so she never
     clambers off for one that's no better than her own.
   - Every stride and landing that she begins is for that perch. A stride goes from where she is to
     a neighbor that's nearer, and she only ever lands on the perch that she was making for.
   - What's in reach is just what's within five strides by the shortest way or, from the air, moving
     at 13 m/s or less.
   - A forecast is the length, up to 12 seconds, of the first level spell that begins within three
     seconds of her arrival, on the rotor as she imagines it. How she imagines it turning, and how a
     blade's slope is worked out, are only tested: against a plain model that shares no code with
     them, and against what then really happens.
   - She can't foresee a gust or a hand. Her forecast goes only by the rotor as it is, the steady
     wind, where she is, and whether a blade is held. No gust changes the steady wind.
   - Her decision from standing is to clamber just when the best perch is another and would last 1.2
     seconds. She begins no stride while she's clinging on. When she stops to decide, that she
     doesn't while she's asleep, and just when she breaks off circling to land are only tested.
4. **Her weight acts on the turbine only while she's touching it.** In any step that ends with no
   foot on it, the turbine moves exactly as it would with no load. She has a foot on it just when
   she's resting, clambering or hanging, and then nothing but her feet holds her weight up. Each
   gripping foot puts a load on its own perch, the loads add up to the force on her feet (to within
   a billionth of a newton), and the turbine's step is given just those loads. How far they turn the
   rotor and bend the blades and the tower, and that her body stays within a leg's stretch of the
   perch, are only tested.
5. **She never takes hold from the air of a perch that's moving faster than 13 m/s,** not counting
   any sway. With her tail free, a landing on one ends in a miss. At 13 m/s or less she takes hold
   if she's within 2.8 meters, though the jolt may tear her off at once. That her flight gets her
   there, and what follows a miss, are only tested.
6. **While her tail is held or tugged, she begins no stride and no landing, and doesn't land.** She
   finishes the stride that she's in and waits there, unless she's torn off. A tug starts with 0.9
   seconds to run, and nothing else that the hand does cuts it short. Its whole force is the pull on
   her tail, unless the hand is hauling on that too. How those two add up, that a tug then lasts
   that long, that she sets out again once she's free, and the way from a pointer, a button or a key
   to her tail, are only tested.
7. **No hang by one foot lasts 4 seconds, whatever is done to her.** That holds of every world that
   the page can have, both by her own clock and by a count of the world's steps, at 120 a second.
   Her decision in a hang is the one that the next section gives, but when she stops to make it is
   only tested. So is that she has a quarter of a second on both feet before she hangs again, and
   that the page takes 120 steps a second. Slow motion, a pause, a hidden tab and a screen with
   under ten frames a second all stretch those seconds, and going back plays them again.
8. **While she's clambering or hanging, the caption never says that she's asleep, dozing off, waiting
   or clinging on with both feet.** After each step that the narrator is shown, its caption is the
   one for what she's doing, or else the one about her tail. Which of those two it is, their words,
   and that the page shows the narrator every step and draws its caption, are only tested.

Everything else is only tested: the motion of the rotor, blades and tower, her flight, the drawing,
the layout, the readings, the other captions and the controls. Five tests do random things to her in
free play. One checks that the turbine bears all of her weight that isn't accelerating her, one that
the things to try agree with what the page shows, and one that each caption comes up just when it
should. The fourth checks that nothing flies apart, and that she's asleep again within 90 seconds of
being left in a light breeze. The fifth goes back at random too, and compares that with a replay of
just the moves that weren't undone.

## What the brief left open

- There are seven perches on each blade, and none on the hub or the tower. Both feet can share one.
- A perch is *level* within 32°. It's *reachable* within five strides or, from the air, if it's
  moving at 13 m/s or less. That's the speed at which the rotor carries it, without any sway.
- The 13 m/s applies when she picks a perch, and again when she takes hold. If it's faster by then
  she misses it, circles and picks again, and the caption says so for about two seconds.
- Her forecast covers up to 12 seconds of level time, and she'll wait three for that to begin. It
  counts her own weight, but can't foresee a gust or a hand. She expects a rotor that's held to go
  on just as it is, and takes one that's doing under about 1 rpm to be still. Of equal perches she
  takes the nearest, or from the air the one closest to the hub.
- If even the best perch would last under 1.2 seconds, she doesn't clamber. Once her own has tipped
  she hangs by one foot. After 1.2 seconds of that, if a perch in reach is worth having, she hauls
  herself back onto both feet on her own perch. Otherwise she lets go after 3.5 seconds and a moment
  to think. A hand on her tail doesn't lengthen a hang, and too much force tears her off at any
  moment.
- If her tail is held, she breaks off a landing, or finishes her stride and waits there on both
  feet. Once it's free, she picks afresh from where she is. A tug, by button, key or tap, counts as
  holding it for the 0.9 seconds that it lasts.
- She chooses nothing new while she's asleep or clinging on, except to end a hang. In the air she
  passes in front of the turbine, and never collides with it.
- The turbine is far springier than a real one, and faces you though the wind blows from the left.

## The code

- site/src/rules has the simulation, with no vars or views. Start at world.stet, which steps it 120
  times a second. The rules above are there and in wyvern.stet, mind.stet, choice.stet,
  forecast.stet, perch.stet, feet.stet, hand.stet and report.stet.
- forecast.tests has the plain model of her forecast, with its own copy of the physics. A deliberate
  change to the rotor, her weight or her wings has to be made there too.
- game.stet wraps the world, and every move of the visitor's goes through it, in free play too.
- timeline.stet wraps the game, and keeps its last five seconds. Anything new that changes with the
  world's time belongs in its `Snapshot`, or going back will miss it.
- site/src/play.stet has the page's state and its frame loop, and site/src/views draws it. kept.stet
  saves the best score and the ticks, whose types are recorded in saved/.

It uses Stet's look, icons, dialog, shortcuts, toasts and tooltips. It leaves out extra/zoomable and
extra/gestures, since they move a whole picture, and here a drag has to take hold of something in it.
A watch's four notices aren't toasts. Its aim and the wind's have to last five of the world's
seconds, and all four belong beside the turbine.
