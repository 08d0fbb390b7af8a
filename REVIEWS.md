# Reviews

## 2027-01-08, at 9a35970

One small bug, in the layout. I found no wrong order, score or verdict, no panic, and no saved race
that was lost without warning.

### Bug: "Pause" is out of sight on a small sideways phone

- **Input:** a touch screen with a window of 533 by 320, or 480 by 320. Press "Start the race" and wait
  half a second. Then let the pack land, and pick all three.
- **Right answer:** the pause ticket has the button "in view with all twelve lanes on a phone, held
  either way", and README.md says the same of "Next pack". A phone has no P key to fall back on.
- **What it did:** the river fills the window, and "Pause" is wholly below it, from 330 to 374 pixels
  down. After the last pick, the page jumps to "Next pack", which puts 192 of the river's 320 pixels
  above the window.
- Both also happen at 800 by 480, 853 by 453 and 883 by 500, the size of a small tablet. At 915 by 330
  and 932 by 320, the bottom of "Pause" is cut off by 12 and 22 pixels. The ticket's two sizes are right.

### For the owner to decide

I tried each of these. They look deliberate, but could hurt a judge.

1. **Should a pause at a finish cost the race?** In race 1, I called three packs and pressed P 90 frames
   into the fourth, before any of it had touched. The prompt said only "Paused". Carrying on gave "The
   finish was cut in two", and the rerun was a new draw, with my nine calls gone. That's so for 38 of a
   pack's 180 frames in race 1. The ticket says that "Carry on" "goes on from that same frame", and makes
   no exception. README.md does, following the spec's rule about dropped frames.
2. **Should a pause just after a finish be free?** It gives the order away. Four frames after the last
   touch, the winner's nose is in front in 143 of one session's 144 heats, going by their saved paces.
   Fifteen frames after, it is in 126. So the rerun above costs an interrupted judge, and doesn't stop
   one who wants a look.
3. **Should a heat that was paused at its finish come back unchanged?** I paused heat 36 with both noses
   at the line, and its rerun was the same heat. An earlier one comes back later. A race is drawn afresh.
4. **Should paused swimmers always be in view on an upright phone?** At 390 by 800, I paused pack 2 of
   race 1 after 10 frames. The river was empty but for the tip of one nose, since the pack hadn't yet swum
   into the crop. The ticket says "still in view".
5. **Should a finding say that it may be chance?** Picking at random, I was told "You favor splashers by
   about 1.7 frames". By README.md's 5.2% for each, about one fair judge in five who holds all four
   inquiries is told of a bias. The page gives no such warning.

### What I tried

I played the released page in Chromium, by mouse, touch and keys, on the real clock and on a stepped one.

- Six races, whose scores matched a separate count, and all four inquiries. Ties, drags and photos.
- A pause, a stall of 24 or 26 ms and a late paint, on each side of both ends of a finish. A really busy
  page, four reruns in a row, and steady screens from 24 to 360 Hz.
- Double clicks and double taps, P with nothing focused, and turning the phone during a pause.
- A reload and the Back button during a pause, a session that moved on meanwhile, starting over, a save
  that was cut short or had seven races, and full storage, which the page warns of.
- 28 window sizes, and dark mode.
- 500 simulated sessions of each of 13 odd judges. One who goes wholly by a cue, either way, was always
  told so. One who ties everyone, or calls every pack backward, was never told of a bias.

I didn't try a real phone, or any other browser.
