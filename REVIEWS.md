# Reviews

## 2027-01-09, of commit 0cc1853

I drove the built page in Chromium by mouse, keys and emulated touch. No real phone or screen reader
was tried. These showed nothing wrong:

- Going back twice, after other moves, during a hold, in a watch and after one. In six random trials
  the scene, readings and caption came back exactly, and then played out the same again.
- Eight random sessions, two of them watches, checking the grip, the caption, the cottages, strength
  and the score at every frame, and that no tick was lost. Four minutes in each even wind.
- Two tabs that each finish a watch, blocked storage, and keys on the dawn card.
- The five tools in windows from 328 to 1,984 pixels wide, at ten heights.

### Bugs, worst first

**1. In a pause, a hand that has long been still flings the blade as it lets go.**

- *Input.* Open the page, and press on the blade that points up and to the right, three quarters of
  the way out. Keep holding, and press P. Move the pointer 30° clockwise round the hub over two
  seconds, keep it still for five, and let go. Press P again.
- *Right answer.* No fling. README.md says "A blade is flung if your hand is still moving as you let
  go, and only that way." Without the pause, the same drag leaves her asleep and the rotor at 2 rpm
  half a second after letting go.
- *What it did.* Within half a second the rotor goes from 0 to 24 rpm, she's torn off, and "Shake her
  loose" and "Light the whole village" are ticked for good. A move of just 8° flings it to 6 rpm and
  wakes her.
- Slow motion has a milder form. Drag 60° in half a second, keep still for a whole second and let
  go. The rotor speeds up from 24 rpm to 26, where a blade that's only dropped slows to 23.

**2. After two quick tugs, "She is not a kite." is gone before it can be read.**

- *Input.* Open the page. Press T at 1 second, and again at 1.2.
- *Right answer.* README.md says that each caption stays for at least 0.7 seconds, or 2.2 after a
  fall, unless a fall, a miss, or the start of a clamber or a hang cuts it short. She falls once,
  which is what brings this caption up, and none of those follows.
- *What it did.* It comes up at 1.93 seconds, and at 2.11 "That was more than she could hold!"
  replaces it. With both presses at 1 second it shows for 0.07 seconds. The tests allow any change
  of caption during a fall, so if that's what is meant, it's README.md that needs mending.

### For the owner to decide

I saw each of these, but they could fairly be left as they are.

- **Go back can take a touch that's meant for a blade.** At 320 by 568, in the opening scene, the
  tip that "fling a blade" points to is about 10 pixels from the button. With a fingertip 28 pixels wide,
  Chromium gives a touch on that tip to the button. A flick then does nothing, and a tap goes back
  five seconds, which can't be undone. From 360 by 640 up, the blade got the touch.
- **R doesn't let go of the wind's slider.** Drag it to 12 m/s, keep the button down and press R. It
  goes back to 8, and the pointer's next pixel sets it to 12 again. The ticket says that afterwards
  nothing is held, but may mean only things in the scene.
- **While one finger holds something, a second can't press a button.** Go back, Pause and Call a gust
  all did nothing. So on a phone you have to let go, which may fling, before you can go back.
- **In a landscape window just over 448 pixels wide, the panel is cut off at the right,** and scrolls
  sideways. At 455 by 217, which is a small laptop at 300% zoom, 21 pixels are hidden. At 480 it fits.
- **A best that's spoiled in the browser is lost without a word,** as README.md allows. With 500 on
  the screen, I spoiled the saved text and reloaded, and the page said "No best yet".

## 2027-01-09, a second review, of commit 199d22f

The code is as it was for the review above, so its two bugs are still open. I looked where that one
didn't, in Chromium. No real phone or screen reader was tried. These showed nothing wrong:

- 342 runs of the simulation, of 150 seconds each, in 19 winds that include all the odd ones. She
  never got stuck waiting, clambering or circling, and was never blown out of the scene for over five
  seconds.
- Letting go over the panel, a second mouse button during a hold, Caps Lock, keys with the focus on
  the slider, and a dawn on a small phone followed by Escape and a reload.
- Twenty minutes of the world's time with Read her mind on, which took no more memory to speak of.
- An ultrawide window, an upright tablet and a light theme. In forced colors the bars for grip and
  strength go blank, but their figures still show.

### Bugs, worst first

I saw the first three both frame by frame and by the real clock, with no pause or slow motion.

**1. A forward flick on a fast rotor brakes it, much harder than a hand that doesn't move.**

- *Input.* Open the page and set the wind to 20 m/s. At 9 seconds she's circling, and the rotor reads
  23 rpm. Press near a blade's tip, move 20° clockwise round the hub in a tenth of a second, and let
  go while moving. That hand does 33 rpm, the way that the rotor is turning.
- *Right answer.* README.md says that a blade is flung if your hand is still moving as you let go.
  So letting go should speed it up, or at least not slow it. After a press of the same length that
  doesn't move, the rotor goes from 16 rpm as you let go to 18, and all ten cottages stay lit.
- *What it did.* From 16 rpm as you let go, it drops to 8 within a quarter of a second, and stays
  there. Half a second after the flick it makes 9 kW, against 47, and seven cottages have gone dark.

**2. A blade is flung against the way that the hand is moving.**

- *Input.* Open the page, and press on the blade that points up and to the right, three quarters of
  the way out. Wind up by dragging it 90° counterclockwise in 0.3 seconds. Then flick 20° clockwise
  in a tenth of a second, and let go while moving.
- *Right answer.* A clockwise fling, or none. README.md says "A blade is flung if your hand is still
  moving as you let go, and only that way." If the same drag is interrupted, so that the blade is
  only dropped, the rotor slows from 22 rpm backward to 18.
- *What it did.* It's flung counterclockwise, from 22 rpm backward to 32 in 0.4 seconds.
- The still hand of the first review's bug 1 needs no pause, either. Drag that blade half a turn
  clockwise in 0.3 seconds, keep still for 0.45 and let go. The rotor goes from 41 rpm to 42 over the
  next 0.4 seconds, where a blade that's only dropped slows to 35.

**3. As she lands, Read her mind shows her making for one of the worst perches.**

- *Input.* Open the page, press M, and press F at 18 seconds. Touch nothing more, and watch the ringed
  perch from 28.3 seconds to 30.3, while "She's picked a perch, and swoops in." No gust blows then.
  Her landing after an F at 1 second shows the same.
- *Right answer.* The page says "Each perch shows the seconds she expects it to stay level", and
  SPEC.md that she picks the one that's predicted to stay level longest. She picked this one at
  "12+", and nothing that she couldn't foresee has happened since, so it should still read about that.
- *What it did.* The ringed perch reads 3.3 at 28.7 seconds, 1.0 at 29.5 and 0.1 at 30.2. That's the
  lowest figure on the rotor, and another perch is lit up as the best, at "12+". She lands on the
  ringed one, and falls asleep there with no clamber. So her pick is right, and the figures mislead.

**4. Moving the slider ticks "Let her stall the rotor", 44 seconds after the rotor stopped.**

- *Input.* With no ticks, open the page. Press F at 1 second, and set the wind to 0 at 12. She lands,
  and by 16 the rotor has stopped in the dead calm, which earns no tick. At 60 seconds, as she
  sleeps, click the middle of the slider, which is 12 m/s.
- *Right answer.* No tick then. She stalls nothing at that moment, and the wind is about to start the
  rotor. If the stop in a calm is meant to count, the tick was due at 16 seconds.
- *What it did.* It's ticked for good in the very next frame. Half a second later the rotor is
  turning and she's clambering. Setting the wind to 4 m/s does the same.

**5. With large text on a phone, a tool covers your strength in a watch.**

- *Input.* Set the browser's font size to 24 pixels, open the page at 390 by 844, and start a watch.
- *Right answer.* README.md says that the five tools don't cover the scoreboard.
- *What it did.* The scoreboard's figures spill out of its box, and Read her mind's icon is drawn on
  top of the strength, which can't be read. The right-hand buttons run off the screen too. With text
  of the usual size, the last digit is covered at 280 pixels wide, and partly at 288, which is a
  360-pixel phone at 125% zoom. At 300 it's clear.

### For the owner to decide

- **A watch takes full price for a fling that does nothing.** Press F while you hold a blade, and 3
  strength goes, though the rotor doesn't move until the hold ends. Two presses of F at the same
  moment cost 6, and spin it no faster than one.
- **"Turn a full circle with her aboard" ticks itself** after 226 seconds on a page that's never
  touched, as the natural gusts inch the rotor round.
- **The letter keys did nothing with an emulated Russian keyboard.** I tried the keys for M and P.
