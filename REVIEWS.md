# Reviews

## 2027-01-09, of commit 0cc1853

I drove the built page in Chromium by mouse, keys and emulated touch. No real phone or screen reader
was tried. These showed nothing wrong:

- Going back twice, after other moves, during a hold, in a watch and after one. In six random trials
  the scene, readings and caption came back exactly, and then played out the same again.
- Eight random sessions, two of them watches, checking the grip, the caption, the cottages, strength
  and the score at every frame, and that no tick was lost. Four minutes in each even wind.
- Two tabs that each finish a watch, blocked storage, and keys on the dawn card.
- The five tools in windows from 328 to 1,984 pixels wide, at ten heights.

### Bugs, worst first

**1. In a pause, a hand that has long been still flings the blade as it lets go.**

- *Input.* Open the page, and press on the blade that points up and to the right, three quarters of
  the way out. Keep holding, and press P. Move the pointer 30° clockwise round the hub over two
  seconds, keep it still for five, and let go. Press P again.
- *Right answer.* No fling. README.md says "A blade is flung if your hand is still moving as you let
  go, and only that way." Without the pause, the same drag leaves her asleep and the rotor at 2 rpm
  half a second after letting go.
- *What it did.* Within half a second the rotor goes from 0 to 24 rpm, she's torn off, and "Shake her
  loose" and "Light the whole village" are ticked for good. A move of just 8° flings it to 6 rpm and
  wakes her.
- Slow motion has a milder form. Drag 60° in half a second, keep still for a whole second and let
  go. The rotor speeds up from 24 rpm to 26, where a blade that's only dropped slows to 23.

**2. After two quick tugs, "She is not a kite." is gone before it can be read.**

- *Input.* Open the page. Press T at 1 second, and again at 1.2.
- *Right answer.* README.md says that each caption stays for at least 0.7 seconds, or 2.2 after a
  fall, unless a fall, a miss, or the start of a clamber or a hang cuts it short. She falls once,
  which is what brings this caption up, and none of those follows.
- *What it did.* It comes up at 1.93 seconds, and at 2.11 "That was more than she could hold!"
  replaces it. With both presses at 1 second it shows for 0.07 seconds. The tests allow any change
  of caption during a fall, so if that's what is meant, it's README.md that needs mending.

### For the owner to decide

I saw each of these, but they could fairly be left as they are.

- **Go back can take a touch that's meant for a blade.** At 320 by 568, in the opening scene, the
  tip that "fling a blade" points to is about 10 pixels from the button. With a fingertip 28 pixels wide,
  Chromium gives a touch on that tip to the button. A flick then does nothing, and a tap goes back
  five seconds, which can't be undone. From 360 by 640 up, the blade got the touch.
- **R doesn't let go of the wind's slider.** Drag it to 12 m/s, keep the button down and press R. It
  goes back to 8, and the pointer's next pixel sets it to 12 again. The ticket says that afterwards
  nothing is held, but may mean only things in the scene.
- **While one finger holds something, a second can't press a button.** Go back, Pause and Call a gust
  all did nothing. So on a phone you have to let go, which may fling, before you can go back.
- **In a landscape window just over 448 pixels wide, the panel is cut off at the right,** and scrolls
  sideways. At 455 by 217, which is a small laptop at 300% zoom, 21 pixels are hidden. At 480 it fits.
- **A best that's spoiled in the browser is lost without a word,** as README.md allows. With 500 on
  the screen, I spoiled the saved text and reloaded, and the page said "No best yet".
