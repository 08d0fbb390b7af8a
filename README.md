# Judge at the Riverbank

The twelve animals of the zodiac swim for the bank, the rat riding the ox, and you call the finish.
Six races close from 12 frames between noses to 1. A photo finish settles each, and your mistakes
show whether you favor big animals, central lanes, last-second leapers or splashers.

It's written in Stet, whose pages are experimental. It has been tried only in Chromium.

    stet run --watch                    # serves it at http://127.0.0.1:8080, with Node 22.15 or later
    stet prove --thorough
    stet test --thorough --scripts      # needs Chromium
    stet release                        # writes the site to site/dist

## How to play

1. **Watch the striped line.** The twelve arrive in packs of three, then four, and at last six.
2. **Call each pack** while the race waits, by picking its animals on the bank, first to last. Tab
   and Enter work too. Pick one again to take it back. On your card, drag a name or mark a tie.
3. **Face the photo.** It's made as a real one is, from one thin slice of the line for each frame.
   Wind it back and forth, and read which pairs you got wrong. You score for each pair in a pack.
4. **Hear the verdict.** A session lasts as long as its tab. A reload keeps the races you've judged.

## The rules that it keeps

**Finishing order comes from whole frame numbers, and animals on the same frame are tied.**
- Proved: an animal places ahead of another just when its frame is earlier, and they share a place
  just when it's the same. A judge who gives two animals their true places is never marked wrong,
  and one who splits a tie or invents one is never marked right.
- Proved: the position that's worked out for a nose is short of the line before its frame, on the
  line at that frame, and past it afterward. It reaches the camera's slit on that frame too.
- Only tested: that the river and the photo are painted at those positions. Tests read the pixels
  of all twelve noses in a photo, and of a winner's on the river.

**A race with a dropped frame at the finish is rerun without penalty.** A finish runs from 10 frames
before a pack's first touch to 3 after its last. A frame is dropped if the picture stands still for
half as long again as usual, which is 25 ms at 60 Hz or faster, and never more than 50 ms. A steady
30 Hz screen shows every frame, at half speed. A rerun is a new draw of the same round.
- Proved: playback never skips a frame. A race is spoiled just when a frame drops during a finish,
  which covers every touch of that pack. A gap of 50 ms is always a drop, and one under 25 ms never
  is. A spoiled race stays spoiled, and recording it leaves the session exactly as it was.
- Only tested: how gaps from 25 to 50 ms are judged, measuring the gaps, and starting the rerun. A
  frame that's lost after the browser has handed it to the screen can't be seen by a page.

**A bias is named only after both arrangements have been tested.** For size, those are "the bigger
one won" and "the smaller one won". A true tie is neither.
- Proved: a cue gets a verdict just when each arrangement has at least five pairs. Nobody is found
  to favor a kind of animal without a mistaken pair in which that kind didn't win.
- Only tested: which of two animals counts as bigger or more central, listing the pairs, the
  verdict's wording, and the statistics that tell a bias from chance.

A bias can be named by chance, since four cues are tried after each of six races. Over 1,000
simulated sessions of each fair judge:

| A fair judge | Is given a bias at the end | Is given one after some race |
|-|-|-|
| whose eye is good to 3 frames | 3.4% | 3.7% |
| who only guesses | 7.8% | 17.8% |

A judge whose eye is good to 3 frames but is swayed by 5 is caught at least 85% of the time. A test
strict enough to clear 19 guessers in 20 would break that. It's a game, and wasn't tried on people.

It's also proved that no animal is called twice in a pack, and that a pack can't be handed in with
one left out. That the draws are fair, and all else that the page shows, is only tested.

## The code

In site/src, rules/ has the rules and their claims, art/ paints the canvases, game.stet has the
state, and views/ has the markup.

It uses Stet's look, icons, tabs, dialog, extra/sortable and extra/data_table. These were left out:
- extra/zoomable, since the photo is already enlarged, and what it needs is winding through time.
- toasts, since the notice of a rerun has to stay over the river until the judge is ready.
- shortcuts and tooltips, since every control is labeled, and is reached by Tab.
