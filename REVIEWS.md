# Reviews

## 2027-01-08, at 9a35970

One small bug, in the layout. I found no wrong order, score or verdict, no panic, and no saved race
that was lost without warning.

### Bug: "Pause" is out of sight on a small sideways phone

- **Input:** a touch screen with a window of 533 by 320, or 480 by 320. Press "Start the race" and wait
  half a second. Then let the pack land, and pick all three.
- **Right answer:** the pause ticket has the button "in view with all twelve lanes on a phone, held
  either way", and README.md says the same of "Next pack". A phone has no P key to fall back on.
- **What it did:** the river fills the window, and "Pause" is wholly below it, from 330 to 374 pixels
  down. After the last pick, the page jumps to "Next pack", which puts 192 of the river's 320 pixels
  above the window.
- Both also happen at 800 by 480, 853 by 453 and 883 by 500, the size of a small tablet. At 915 by 330
  and 932 by 320, the bottom of "Pause" is cut off by 12 and 22 pixels. The ticket's two sizes are right.

### For the owner to decide

I tried each of these. They look deliberate, but could hurt a judge.

1. **Should a pause at a finish cost the race?** In race 1, I called three packs and pressed P 90 frames
   into the fourth, before any of it had touched. The prompt said only "Paused". Carrying on gave "The
   finish was cut in two", and the rerun was a new draw, with my nine calls gone. That's so for 38 of a
   pack's 180 frames in race 1. The ticket says that "Carry on" "goes on from that same frame", and makes
   no exception. README.md does, following the spec's rule about dropped frames.
2. **Should a pause just after a finish be free?** It gives the order away. Four frames after the last
   touch, the winner's nose is in front in 143 of one session's 144 heats, going by their saved paces.
   Fifteen frames after, it is in 126. So the rerun above costs an interrupted judge, and doesn't stop
   one who wants a look.
3. **Should a heat that was paused at its finish come back unchanged?** I paused heat 36 with both noses
   at the line, and its rerun was the same heat. An earlier one comes back later. A race is drawn afresh.
4. **Should paused swimmers always be in view on an upright phone?** At 390 by 800, I paused pack 2 of
   race 1 after 10 frames. The river was empty but for the tip of one nose, since the pack hadn't yet swum
   into the crop. The ticket says "still in view".
5. **Should a finding say that it may be chance?** Picking at random, I was told "You favor splashers by
   about 1.7 frames". By README.md's 5.2% for each, about one fair judge in five who holds all four
   inquiries is told of a bias. The page gives no such warning.

### What I tried

I played the released page in Chromium, by mouse, touch and keys, on the real clock and on a stepped one.

- Six races, whose scores matched a separate count, and all four inquiries. Ties, drags and photos.
- A pause, a stall of 24 or 26 ms and a late paint, on each side of both ends of a finish. A really busy
  page, four reruns in a row, and steady screens from 24 to 360 Hz.
- Double clicks and double taps, P with nothing focused, and turning the phone during a pause.
- A reload and the Back button during a pause, a session that moved on meanwhile, starting over, a save
  that was cut short or had seven races, and full storage, which the page warns of.
- 28 window sizes, and dark mode.
- 500 simulated sessions of each of 13 odd judges. One who goes wholly by a cue, either way, was always
  told so. One who ties everyone, or calls every pack backward, was never told of a bias.

I didn't try a real phone, or any other browser.

## 2027-01-08, at ee427e6

A second look at the same code, where the first didn't go, so its bug and questions still stand. I found
one more small bug, and no wrong order, score or verdict, no panic, and no saved race lost without warning.

### Bug: the warning about storage hides two lanes' finish on a sideways phone

- **Input:** a touch screen with a window of 844 by 390, in a browser that blocks cookies and site data.
  Judge race 1. "Your changes couldn't be saved on this device." appears. Without pressing "Dismiss", go on
  to race 2 and start it.
- **Right answer:** the whole line can be seen. README.md says "The judge can see what they're marked on",
  and the pause ticket wants all twelve lanes in view at this size.
- **What it did:** the warning stayed over the line in lanes 11 and 12 for all four packs, and the race
  was scored. It also covered the middle of those two lanes' buttons. In a heat, it hid both noses.
- Full storage puts the warning in the same place. At 375 by 553, it covers "Pause" instead. It covers
  neither at 390 by 800 or 1366 by 768. Once it's dismissed, it stays away.

### For the owner to decide

I tried each of these. README.md names the gaps behind the first three.

1. **Should a finish that was scrolled out of sight count?** It takes only the space bar, a natural guess
   for a pause. At 1366 by 768, I pressed it half a second into race 2. The page scrolled six lanes out of
   the window, the pack swam in, and I was asked to call it, with no rerun.
2. **Should a rerun go back to the first pack?** On a simulated screen that misses one refresh in a hundred,
   race 1 took five tries on average over twelve runs, and once 15. Each try loses the calls so far.
3. **Should the screen set the difficulty?** Race 6's first pack took 5.4 seconds at 30 Hz, 2.7 at 60 Hz and
   2.1 at 75 Hz. So its one-frame gap lasts from 33 to 13 ms, for the same score, and the page doesn't say so.
4. **Should "Start over" bring the river into view?** At 390 by 800, I pressed it with race 2 lined up, and
   agreed. The page stayed at its foot, with "Start the race" 1,000 pixels above the window and nothing
   focused. "Judge again" does show that button.
5. **Should the P key work in a Russian or Greek layout?** With the key sent as "з" or "π", the race swam on.

### What I tried

I played the released page in Chromium, on the real clock and on a stepped one.

- Hopping among all six races' photos. Every table row and every frame label matched the saved session.
  Winding while a photo develops, replaying twice, and opening a heat's photo twice.
- Moving a name by the keys and by its handle, taking it back or handing in while it's held, and chains of
  ties. A pause by Tab and Space.
- Double clicks and double taps on "Hold an inquiry", "Judge again" and "Start over", at five sizes.
- Six races and several heats with storage blocked. High contrast, reduced motion, and 20 and 24 pixel fonts.
- 900 touches in 75 races. No nose was hidden by another animal's figure on its finishing frame.
- 2,500 random clicks, keys, resizes and reloads. Saved races changed only through "New session".
- 90 photos in a row, and a two-minute pause. Canvases didn't pile up, and nor did memory over the photos.
- 3,000 draws of each round. The upper lane, and the slower pace, each won about half of the pairs.
- 500 simulated sessions of each of 16 judges who are swayed by one cue. No other cue was named in more
  than 3% of them.

I didn't try a real phone, a screen reader, or any other browser.
