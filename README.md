# Judge at the Riverbank

This is a game that shows you what fools your eye. The twelve animals of the zodiac swim for the bank,
the rat riding the ox, and you call the finish. Six races close from 12 frames between noses to 1. A
photo finish settles each, and your mistakes show whether you favor big animals, central lanes,
last-second leapers or splashers. Those four are called the cues.

## Starting it

You need Stet, and Node 22.15 or later. Run this, and open http://127.0.0.1:8080.

    stet run --watch

Stet's pages are experimental, and this one has been tried only in Chromium.

## Judging a race

1. **Press "Start the race", and watch the striped line.** The twelve arrive in packs of three, then in
   later races four, and at last six. If you're interrupted, press "Pause" or the P key.
2. **Call each pack** while the race waits, by picking its animals on the bank, first to last. Tab and
   Enter work too. Pick one again to take it back. On your card, you can drag a name or mark a tie.
3. **Face the photo.** It's made from one thin slice of the line for each frame, and you can wind it back
   and forth. You score for each pair in a pack that you put in the right order.
4. **Hear the verdict** after race 6. Until then, each cue's card has bars that grow with every race. The
   Size and Lanes cards list the three sizes and the three bands of lanes.
5. **Hold an inquiry** into any cue, from its card, to look for a bias that six races would miss. Two
   animals swim in each of 36 heats, and you pick the winner. The finding says how far you're swayed.

For example, this has a lazy judge call race 1's four packs from the top lane down. It needs Chromium,
and draws the same race each time.

```sh
stet eval site/src/app.stet <<'END'
tab = open_tab("/"); tab.click("Start the race"); playing.call_packs(tab, 4)
  tab.texts(css(".result h2"))
  tab.texts(css(".mistakes li"))
END
```

It prints the screen, and then the score and the first mistake, whose tag says that the Monkey is bigger.

```
  tab.texts(css(".result h2")) => ["7 of 12 close pairs right"]
  tab.texts(css(".mistakes li")) => ["✗ Rabbit beat Monkey by 12 frames. You gave it to Monkey. bigger"]
```

## The rules, and how sure each one is

What's proved holds for every input, short of a sum that overflows, which takes a frame near 10^16. It's
only tested that the page passes on your presses, times its frames, and shows and saves what the rules
give it, except where a line below says more.

### Order and score

These rules are proved.
- Places come from whole frame numbers alone, and animals on the same frame are tied.
- A nose is short of the line before its frame, and past it afterward. On that frame, it's on the line
  and reaches the camera's slit.
- Any two animals of a pack make exactly one pair, and there are no others. A pair is right just when the
  judge put the earlier animal ahead, or tied a true tie.
- A call has only its own pack's animals, each at most once, and can't be handed in with one left out.
- A race's frames never change once it's drawn, and nor does a call once it's handed in.

These are only tested.
- The draws are fair, and have no animal twice. Dragging, tying and taking back work.
- The river and the photo paint each nose where it is, which tests read from their pixels.
- A mistake is tagged with each cue in which its true loser differs from the winner: "bigger" or "smaller",
  "more central" or "further out", "leapt" or "steady", and "splashed" or "quiet". A true tie has no tags.

### Dropped frames

A race or a heat with a dropped frame at a finish is rerun without penalty. A finish runs from 10 frames
before a pack's first touch to 3 after its last. These rules are proved.
- No frame is skipped, and a pack isn't called until its finish is over.
- A race or a heat is spoiled just when a frame of a finish is dropped, and then it stays spoiled. A rerun
  starts from the first frame with nothing called, and changes nothing that's saved. A race keeps its round.
- A frame that stays up for 50 ms is always dropped, and one under 25 ms never is. In between, it's
  dropped at 1.5 times the shortest of the last 41 gaps between refreshes, and not at 1.4 times or less
  (up to 49 ms).
- A frame is also dropped if a busy page takes 17 ms longer to paint it than the one before. Up to 8.3 ms
  longer is never a drop.
- No frame is repeated if the next refresh could then leave it up for 25 ms. That's on a screen that keeps
  one rate and doesn't miss that refresh, though each may be up to 2 ms late.

These are only tested.
- Such a screen of 60 to 360 Hz has no pack spoiled. Nor has a steady 30 Hz screen, though one that
  stutters between 30 and 60 Hz does.
- At 60 Hz or faster, the limits are 25 ms and a paint over 8.3 ms late. A slow screen is allowed up to
  twice those. Tests use a fake stopwatch for the paint, and the real one was only tried by hand.
- Every frame is painted, at the speed given under Limits.
- A race's rerun is a new draw. A device that keeps dropping frames gets a lighter picture.

### Pausing

A pause is free before a finish, costs a rerun during one, and does nothing after one. Otherwise the
judge could step through a finish, or read its order from a still picture. These rules are proved.
- A pack or a heat can be paused just while it's swimming, until its finish is over. After that, it swims on.
- A pause doesn't end by itself, and changes no finishing frame and no call. The race stays on its frame,
  and carrying on skips none.
- Carrying on spoils the race if the pause was in a finish and lasted 50 ms or more, and never if it was
  before one. That proof treats the pause as a single long gap between refreshes.

These are only tested.
- The same holds however often the judge pauses, and while the screen goes on refreshing.
- The picture stands still, nobody can be picked, and whatever a race rules out stays ruled out. A phone's
  opening pan waits too, though that was only tried by hand.
- After a pause in a finish, "Carry on" offers the rerun and says why. It doesn't count toward the lighter
  picture. After the finish, "Pause" stays in place until the pack is ashore, and P does nothing either.
- The second click of a double click on another button doesn't pause.

### The verdict

Each cue has two arrangements. For size, they're "the bigger one won" and "the smaller one won", and a
true tie is neither. A judge's lean toward a kind of animal is the share of pairs that they got wrong when
that kind lost, less the share when it won, or 0 if either has no pairs. These rules are proved.
- A cue has "Too few pairs to say" just when either arrangement has under five.
- Otherwise the judge is neither accused nor cleared until race 6 is recorded, and then no verdict is held
  back. The page can't get one in any other way, except from a finished inquiry.
- A lean that's beyond chance is named as a bias just when two thirds of it remain, in exact fractions,
  whichever one animal's pairs are left out. Otherwise the verdict blames the animal whose absence leaves
  the least lean, and of equals the first in the zodiac. Nothing but a bias gets a name.
- Nobody is told of a bias if their mistakes all involve one animal. Nor are they unless they were wrong
  more often when that kind lost than when it won.
- The lanes fall into three bands, by distance from the edge.

These are only tested.
- A card that's waiting says "Verdict after race 6". One that blames an animal says "No clear bias" and,
  for instance, "Too much rests on the Rat." The bars and scores still count every animal's pairs.
- The right animals count as bigger, leaping or splashing, and each bias has the right name.
- The statistics tell a bias from chance, so it isn't proved that a biased judge is ever caught. One whose
  eye is good to 3 frames, but who's swayed by 5, has to be caught at least 80% of the time.

In 1,000 simulated sessions, such a judge is caught 99.8% of the time for size, 99.5% for lanes, 90.2% for
leaps and 84.6% for splashes. For size and lanes, that sway is for each step, so 10 frames from small to
big. With 5 from end to end, it's about 65% and 59%, which no test checks. A bias can also be named by
chance, since four cues are tried. It's a game, and wasn't tried on people.

| A judge | Is told of a bias |
|-|-|
| who only guesses | 7.5% |
| whose eye is good to 3 frames | 3.3% |
| with that eye, who always puts the Rat first in its pack | 5.7% |

### Inquiries

An inquiry has 18 duels, each between a suspect (big, central, leaping or splashing) and a rival (small,
outer, steady or quiet). Each duel is swum as two heats. These rules are proved.
- Each cue gets one inquiry a session, once race 6 is recorded. It never changes the races, their verdicts
  or another inquiry, and its duels and picks stand until a new session.
- A duel's two heats are the same, except that the animals swap finishing frames, which are its margin apart.
- Only a heat that's still to swim is lined up or rerun. It counts, with the judge's pick, just when it was
  judged to its end, belongs to that inquiry and hasn't counted before. No other heat changes.
- There's a finding just when all 36 are handed in, and it has each duel once each way, with those picks.
- Picking the suspect 14 to 22 times is "No clear bias". More favors its kind and fewer the rival's, if the
  two-thirds rule holds over the 36 heats. The sway is the count's distance from 18, divided by 3.
- Nobody is found to favor a side without five more mistakes for it than against it, nor if their mistakes
  all involve one animal, nor if they always pick the upper lane.

These are only tested.
- A duel's animals differ in the cue alone. Nobody leaps or splashes unless that's the cue, and nobody rides.
  Six duels have a margin of 1 frame, six of 3 and six of 5, and at each margin the suspect has the upper
  lane in three. No animal is in more than five. That's checked whenever an inquiry is drawn or read.
- Heats come in random order. One that's spoiled, or cut short by a reload, goes back among the rest.
- The judge can leave between heats but not during one, so each waits for "Start the heat".
- Nothing shows which picks were right until the finding, which has six bars and each mistake's photo.
- "Judge again" clears the inquiries with the races.

These figures are from 1,000 simulated inquiries of each judge, shared among the four cues. A swayed judge
counts only if told of the bias that they have. A small sway reads high, since none under 1.7 is named, and
a large one reads low, since none is over 6.0. Each of a session's four inquiries is another such chance.

| A judge | Is told of a bias | Median sway that's told |
|-|-|-|
| who only guesses | 6.1% | |
| who is fair, and whose eye is good to 3 frames | 5.2% | |
| with that eye, swayed by 1 frame | 12.8% | 2.0 |
| swayed by 3 | 75.7% | 2.7 |
| swayed by 5 | 98.8% | 3.7 |
| swayed by 8 | 100% | 5.3 |

### Saving

These rules are proved.
- The page saves only when a race or a heat is finished, when an inquiry is opened, or when the judge has
  agreed to start over.
- A finished race is recorded just when its round is due, so never as a seventh, and earlier races stay as
  they were. The record has its frames and, provided that no animal was drawn twice, the card's places.

These are only tested.
- The race on the river is the one that the page announces. If the Back button revives a page whose
  session has moved on, it drops its race or heat, and lines up the one that's due.
- A saved session is checked each time that it's read, and the page starts afresh if it fails. It can have
  at most six races, each with all twelve animals in lanes of their own, in packs that arrive in turn, with
  places that a judge could have given. It can have inquiries only after six races, and one for each cue.

### Seeing the finish

The judge can see what they're marked on, except as the Limits say. All of this is only tested.
- While a pack or a heat swims, all twelve lanes stay in the window. No key, wheel or swipe scrolls the
  page, though Space still presses a focused button. If the window changes size, the river is put back at
  once, with no rerun. At all other times, a pause included, the page scrolls as usual.
- Carrying on after a pause brings all twelve lanes back. Opening an inquiry from its card shows the whole
  river, or the top of its finding.
- Any window from 480 by 320 up, or 320 by 480 up, shows all twelve lanes together with "Pause", and later
  with the button that hands in the call. Neither covers a lane. In a smaller window the river comes
  first, and marking a tie on the card may take a scroll in any.
- If a save fails, a warning goes above the river or the photos, where it covers nothing. It stays until
  it's dismissed or a save works, and the page scrolls back to it each time that a save fails.
- While the browser resets its graphics, the race waits, or is rerun if it's at a finish. The canvas is
  then painted afresh.
- The photo's captions and ruler numbers are never under 11 pixels. A fully developed photo hints, at the
  foot of its replay, that winding back shows the swimmers.

## Limits

- A reload keeps the races that were judged, but loses the calls of an unfinished one, paused or not.
  Closing the tab loses the session.
- A reload during an inquiry opens on the verdict, where the cue's card resumes it. A pick that wasn't
  handed in is lost, so the judge gets a second look at that heat. So does one who pauses during a heat's
  finish, since it comes back unchanged.
- A pause just before a finish is free, and so is a stall just after one.
- Pinch zoom can hide lanes, and the finish is still scored. Fingers can't zoom a touch screen while a pack
  swims, but an earlier zoom stays, and a trackpad or a magnifier may zoom at any time. Nor can the page
  tell if another window, or the edge of the screen, hides part of its own.
- A frame that the browser or the screen loses after the page has painted it isn't noticed. But if a new
  window size or a turn of the phone stalls the browser during a finish, the race is rerun.
- A steady screen of up to 87 Hz shows a new frame at each refresh, and so sets its own pace. For the same
  score, a race is a quarter faster at 75 Hz, 45% faster at 87 Hz and half as fast at 30 Hz. It's also
  about 1% faster at 88 Hz, and up to 9% faster from 121 to 131 Hz. On those screens, keeping to 60 frames
  a second would let a late refresh drop a frame. Any other steady screen shows 60 a second.
- "Start over" can leave a phone at the foot of the page, with "Start the race" out of sight.
- The page doesn't warn that an inquiry's finding may be chance.
- The P key doesn't pause in a Russian or Greek keyboard layout, though the button does.
- An early pause on an upright phone can show an almost empty river.
- A saved race isn't checked against its round's pack size and gaps. The page doesn't save one that
  differs, and refusing it would clear the whole session.

## Working on it

    stet prove --thorough               # proves the claims
    stet test --thorough --scripts      # needs Chromium, and takes about eight minutes
    stet release                        # writes the site to site/dist

| In site/src | What's there |
|-|-|
| rules/ | These are the rules, with their claims. |
| rules/proofs/ | These are the longer proofs and the claims' own definitions. None of it runs, and it must never be merged with the code that it checks. |
| game.stet | This is the page's state, and all that can change it. |
| app.stet, views/ | This is the markup. What differs on the river between a race and a heat is in views/billing.stet. |
| art/ | This paints the river and the photos. |
| samples.tests, playing.tests, measuring.tests | The page's tests share these, to open it, play it and measure it. |

The page uses Stet's look, icons, tabs, dialog, shortcuts, notices, extra/sortable and extra/data_table.
It leaves out extra/zoomable, since the photo is already enlarged and needs winding through time instead.
It leaves out toasts, since the notice of a rerun has to stay until the judge is ready, and a warning
mustn't float over the river. It needs no tooltips, since every control is labeled and reached by Tab.
