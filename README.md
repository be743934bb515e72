# Wyvern on the Turbine

A wyvern is determined to sleep on a tall, flexible wind turbine, and you're there to make that
hard. Her weight stalls the rotor, reverses it and sets the tower swaying. As her perch tips she
clambers to another, hangs by one foot, or lets go and circles back. It's a web page of HTML and
SVG, written in Stet. Stet's pages are experimental, and this one has only been tried in Chromium.

    stet run --watch    # serves it at http://127.0.0.1:8080
    stet test           # runs the tests, some of them in Chromium
    stet prove          # proves the claims
    stet release        # writes the site to site/dist

## How to use it

- **Drag or flick a blade, drag the tower, or pull her tail,** with a mouse or a finger.
- **Set the wind** with the slider. The buttons fling the rotor (B and F), call a gust (G) and tug
  her tail (T). Quick tugs add up, and a tap on her tail is one too.
- **Read her mind** (M) to see her forecast for each perch in reach. There's also slow motion (S)
  and a pause (P), which ends when you grab, fling, tug or call a gust.
- **Things to try** ticks itself off. Start over keeps the ticks, and a reload clears them.

## The rules, and what's proved

These are proved for every input, with the claims in site/src/rules.

1. **Each foot grips at most one perch.** The type `Feet` has no room for more, and each gripping
   foot puts one load on the turbine, at a perch that she's gripping.
2. **She lets go when the force exceeds her grip,** which is 12 kN for each foot that's gripping.
   She's never left holding more, and her grip holds any smaller force that it's given. Working out
   that force, and which feet she tries to grip with, are only tested.
3. **She picks the reachable perch predicted to stay level longest.** Every stride and landing that
   she begins is toward that perch, and she never clambers off for one that's no better than her
   own. What's in reach, the forecast itself, and when she decides to move are only tested.
4. **Her weight acts on the turbine only while she's touching it.** In any step that ends with no
   foot on it, the turbine moves exactly as it would with no load. She has a foot on it just when
   she's resting, clambering or hanging. That her weight does act then, and that her body is within
   a leg's stretch of the perch, are only tested.
5. **She never takes hold from the air of a perch that's moving faster than 13 m/s.** That she can
   catch one at exactly 13, and what follows a miss, are only tested.
6. **While her tail is held or tugged, she begins no stride and no landing, and doesn't land.** That
   she finishes the stride that she's in, and sets out again once she's free, are only tested. So is
   the way from a pointer, a button or a key to her tail, and how long a tug lasts.
7. **No hang by one foot lasts 4 seconds, whatever is done to her.** Those are her own seconds,
   which slow motion and a pause stretch. How and when she ends a hang within that time is only
   tested.

Everything else is only tested: the motion of the rotor, blades and tower, her flight, the drawing,
the readings and the controls. One test does random things to her, and checks that nothing flies
apart and that she's asleep again within 90 seconds of being left in a light breeze.

## What the brief left open

- There are seven perches on each blade, and none on the hub or the tower. Both feet can share one.
- A perch is *level* within 32°. It's *reachable* within five strides or, from the air, if it's
  moving at 13 m/s or less. That's the speed at which the rotor carries it, without any sway.
- The 13 m/s applies when she picks a perch, and again when she takes hold. If it's faster by then
  she misses it, circles and picks again, and the caption says so for about two seconds.
- Her forecast covers up to 12 seconds of level time, and she'll wait three for that to begin. It
  counts her own weight, but can't foresee a gust or a hand. Of equal perches she takes the nearest,
  or from the air the one closest to the hub.
- If even the best perch would last under 1.2 seconds, she doesn't clamber. Once her own has tipped
  she hangs by one foot. If a perch in reach becomes worth having, she hauls herself back onto both
  feet on her own perch. Otherwise she lets go after 3.5 seconds and a moment to think. A hand on
  her tail doesn't lengthen a hang, and too much force tears her off at any moment.
- If her tail is held, she breaks off a landing, or finishes her stride and waits there on both
  feet. Once it's free, she picks afresh from where she is. A tug, by button, key or tap, counts as
  holding it for the 0.9 seconds that it lasts.
- She chooses nothing new while she's asleep or clinging on. In the air she passes in front of the
  turbine, and never collides with it.
- The turbine is far springier than a real one, and faces you though the wind blows from the left.

## The code

- site/src/rules has the simulation, with no vars or views. Start at world.stet, which steps it 120
  times a second. The rules above are there and in wyvern.stet, feet.stet and choice.stet.
- site/src/play.stet has the page's state and its frame loop, and site/src/views draws it.

It uses Stet's look, icons, shortcuts, toasts and tooltips. It leaves out extra/zoomable and
extra/gestures, since they move a whole picture, and here a drag has to take hold of something in it.
