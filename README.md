# Judge at the Riverbank

The twelve animals of the zodiac swim for the bank, the rat riding the ox, and you call the finish.
Six races close from 12 frames between noses to 1. A photo finish settles each, and your mistakes
show whether you favor big animals, central lanes, last-second leapers or splashers.

It's written in Stet, whose pages are experimental. It has been tried only in Chromium.

    stet run --watch                    # serves it at http://127.0.0.1:8080, with Node 22.15 or later
    stet prove --thorough
    stet test --thorough --scripts      # needs Chromium
    stet release                        # writes the site to site/dist

## How to play

1. **Watch the striped line.** The twelve arrive in packs of three, then four, and at last six. If
   you're interrupted, press "Pause" or the P key.
2. **Call each pack** while the race waits, by picking its animals on the bank, first to last. Tab
   and Enter work too. Pick one again to take it back. On your card, drag a name or mark a tie.
3. **Face the photo.** It's made as a real one is, from one thin slice of the line for each frame.
   Wind it back and forth, and read which pairs you got wrong. You score for each pair in a pack.
4. **Hear the verdict** after race 6. Until then each cue's card has its bars, which grow after every
   race. The Size and Lanes cards list the three sizes and the three bands.
5. **Hold an inquiry** into any cue, from its card, to look for a bias that six races would miss. Two
   animals swim in each of 36 heats, and you pick the winner. The finding says how far you're swayed.

## The rules that it keeps

The proofs are about the game's rules. That the page passes on your presses, times its frames, and shows
and saves what the rules give it is only tested, except where a line below says more. No proof covers a
sum that overflows, which takes a frame near 10^16.

**Finishing order comes from whole frame numbers, and animals on the same frame are tied.**
- Proved: an animal places ahead of another just when its frame is earlier, and they share a place
  just when it's the same. A pair is marked right just when the judge put the earlier animal ahead,
  or tied two that were on the same frame. So a backward call is always wrong.
- Proved: a race's frames never change once it's drawn, and nor does a call once it's handed in. The
  race is recorded with those frames and the judge's places, and earlier races stay as they were. The
  recorded places match the judge's card, provided that no animal was drawn twice.
- Proved: a nose's position is short of the line before its frame, on the line at that frame, and past
  it afterward. It reaches the camera's slit on that frame too.
- Only tested: that no animal is drawn twice, and that the river and the photo are painted at those
  positions. Tests read the pixels of all twelve noses in a photo. On the river, they read each nose
  on its frame, the one before and the one after, in three draws of the last race. Between them,
  those have every animal both leap and swim, except that the rat always leaps and the ox never does.

**A race with a dropped frame at the finish is rerun without penalty.** A finish runs from 10 frames
before a pack's first touch to 3 after its last. The rerun is a new draw, so every pack is called again.

At 60 Hz or faster, a frame is dropped if it stays up for 25 ms. A slower screen's limit is 1.5 times the
shortest of its last 41 gaps between refreshes, and 50 ms at most. So a steady 30 Hz screen drops nothing,
but one that stutters between 30 and 60 Hz does. A frame is also dropped if a busy page paints it late,
by taking over 8.3 ms longer than for the frame before. A slow screen is allowed up to twice that.
- Proved: a race never skips a frame, and a pack isn't called until its finish is over. A race is spoiled
  just when a frame of a finish is dropped.
- Proved: a frame that stays up for 50 ms is always dropped, and one under 25 ms never is. In between, it's
  dropped at 1.5 times the shortest recent gap, and not at 1.4 times or less (up to 49 ms). A paint that's
  17 ms late is always a drop, and one within 8.3 ms never is.
- Proved: the race never repeats a frame if the screen's next refresh could then leave it up for 25 ms.
  That's for a screen that keeps one rate and doesn't miss that refresh, though each may be up to 2 ms late.
- Proved: a spoiled race stays spoiled. Its rerun is the same round from the first frame, with nothing
  called, and changes nothing that's saved. The page saves only when a race or a heat is finished, when an
  inquiry is opened, or when the judge has agreed to start over.
- Only tested: that such a screen of 60 to 360 Hz has no pack spoiled, the speed of a race, that every frame
  is painted, and that a rerun is a new draw. Tests make a paint late with a fake stopwatch, and the real one
  was only tried by hand. A frame that the browser or the screen loses after the page has painted it isn't
  noticed.

**A bias is named only after the sixth race, and after both arrangements have been tested.** For size,
those are "the bigger one won" and "the smaller one won". A true tie is neither. A cue's card says
"Too few pairs to say" until each has five pairs, and then "Verdict after race 6" until that's recorded.
- Proved: until six races are recorded, the judge is neither accused nor cleared, and after that no
  verdict is held back. The page can't get a verdict except through that rule, or from a finished
  inquiry, which has its own rules below.
- Proved: any two animals of a pack make exactly one pair, and there are no others. A cue has too few
  pairs just when the session's races have under five in one arrangement, and only a verdict that
  finds a bias has a name. Nobody is found to favor a kind of animal unless they were wrong more often
  when that kind lost than when it won. The lanes fall into three bands, by distance from the edge.
- Only tested: which animals count as bigger, leaping or splashing, which name goes with which bias,
  and the statistics that tell a bias from chance. So it isn't proved that a biased judge is ever caught.

**A bias can't rest on one animal.** A judge's lean toward a kind of animal is the share of pairs that
they got wrong when that kind lost, less the share when it won. It's 0 if either arrangement has no
pairs. A lean that's beyond chance is named only if two thirds of it remain, whichever one animal's
pairs are left out. So a judge whose mistakes all involve one animal is told of no bias. A lean that
fails only this rule gets "No clear bias" and, for instance, "Too much rests on the Rat." That's the
animal whose absence leaves the least lean, and of equals the first in the zodiac. The bars and scores
count every animal's pairs.
- Proved: a lean that's beyond chance is a bias just when two thirds of it, in exact fractions, remain
  without each of the twelve. Otherwise the animal that's blamed is the one described above.
- Proved: a judge whose mistakes all involve one animal is never told of a bias, in any draw. One who
  makes other mistakes too can be, as the table's last row shows.

A bias can still be named by chance, since four cues are tried. Over 1,000 simulated sessions of each:

| A judge | Is told of a bias |
|-|-|
| who only guesses | 7.5% |
| whose eye is good to 3 frames | 3.3% |
| with that eye, who always puts the Rat first in its pack | 5.7% |

A judge whose eye is good to 3 frames but is swayed by 5 has to be caught at least 80% of the time.
It's 99.8% for size, 99.5% for lanes, 90.2% for leaps and 84.6% for splashes. For size and lanes, that
sway is 5 frames for each step, so 10 from small to big. With 5 from end to end, a review found that about
65% are caught for size, and 59% for lanes. It's a game, and wasn't tried on people.

**A call places each animal of its pack once.**
- Proved: a call has only its own pack's animals, each at most once, and can't be handed in with one left out.
- Only tested: dragging, tying and taking back, and that the draws are fair.

**The tags on a mistake are facts, and go both ways.** From the first race, they give each cue in which
the true loser differs from the winner: "bigger" or "smaller", "more central" or "further out", "leapt"
or "steady", and "splashed" or "quiet". A true tie has none. They're only tested.

**The judge can see what they're marked on,** which is only tested.
- While a pack or a heat swims, all twelve lanes stay in the window, so every finish that's scored was in
  view. No key, wheel or swipe scrolls the page, and the river is put back at once if the window changes
  size. That costs no rerun. Space still presses a focused button. At all other times, a pause included,
  the page scrolls as usual. The exceptions, such as pinch zoom, are under Limits.
- In any window from 480 by 320 up, or 320 by 480 up, all twelve lanes are in view together with "Pause",
  and later with the button that hands in the call. Neither covers a lane. In a smaller window the river
  comes first, and marking a tie on the card may take a scroll in any.
- If a save fails, the warning goes above the river or the photos, and so never covers a lane or a button.
  It stays until it's dismissed or a save works. A race may scroll it out of sight, so the page goes back to
  it each time that a race, a heat or a new inquiry isn't saved.
- While the browser resets its graphics, the race waits, or is rerun if it's at a finish, and then the
  canvas is painted afresh.
- The photo's captions and ruler numbers are never under 11 pixels. A fully developed photo hints, at the
  foot of its replay, that winding back shows the swimmers.

**A race counts only as the round that it was drawn for.** The Back button can revive an earlier visit
after the tab's session has moved on. That page then drops its race, and lines up the one that's due.
- Proved: a finished race is recorded just when its round is the one that's due, so never as a seventh.
- Only tested: that the race on the river is the one that the page announces.

**A saved session is checked each time that it's read,** and the check is only tested. It can have at
most six races. Each needs all twelve animals in lanes of their own, in packs that arrive in turn, with
places that a judge could have given. It can have an inquiry only after six races, and only one for
each cue, whose duels have to keep the rules below. Otherwise the page starts afresh.

## Pausing

**A pause changes no finishing frame and nothing that's recorded, and carrying on skips no frame.** The
judge can pause a pack or a heat until its finish is over, as often and as long as they like. But a pause
during the finish can't be carried on, and leads to a rerun, as the next rule says. The picture stands
still, nobody can be picked, and whatever a race rules out stays ruled out. Carrying on brings all twelve
lanes back into the window. The second click of a double click on another button doesn't pause.
- Proved: only a pack that's swimming can be paused, and a pause doesn't end by itself. Meanwhile the
  frame, the finishing frames and the calls stay as they were. However long it lasts, the next refresh
  moves the race on by a frame at most. Only a finished race or heat is ever saved.
- Only tested: the button and where it is, the P key, the still picture, what's disabled, the speed
  afterward, and reloads. A phone's opening pan waits for a pause too, which was only tried by hand.

**A pause during a finish has its race or heat rerun, without penalty.** The paused frame counts as a
dropped one, so that the judge can't step through a finish. The swimmers stop as usual, but "Carry on" then
offers the rerun, and says why. That discards the race's earlier calls.
- Proved: carrying on spoils the race if the pause was in a finish and lasted 50 ms or more, and never
  if it was before one. That proof treats the pause as a single long gap between refreshes.
- Only tested: an ordinary pause, in which the screen goes on refreshing. So are the notice, and that such
  a rerun doesn't count toward the lighter picture that a struggling device gets.

**No pause holds a pack still between the end of its finish and the bank,** where a still picture would give
the order away. "Pause" stays in place until the pack is ashore, but neither it nor P does anything. The pack
or heat swims on, and waits to be called, with no rerun.
- Proved: a race is never paused more than 3 frames after its pack's last touch, and asking for a pause then
  leaves the pack swimming from the same frame. Up to then, a pack that's swimming can always be paused.
- Only tested: that the button stays, and that the prompt never says "Paused".

## Inquiries

**An inquiry has 18 duels, which differ in its cue alone.** Each sets a suspect (big, central, leaping
or splashing) against a rival (small, outer, steady or quiet). Nobody leaps or splashes unless that's
the cue, and nobody rides. Six have a margin of 1 frame, six of 3 and six of 5, and at each margin the
suspect has the upper lane in three. No animal is in more than five.
- That's checked each time that an inquiry is drawn or read. The draw and the check are only tested, and
  so is the picture, in which tests read the Rat's and the Ox's noses as they leap and as they swim.

**A finished inquiry counts each duel exactly once each way, and no finding comes sooner.** A duel's two
heats differ only in who wins. Each heat is drawn at random from those still to swim. One that drops a
frame, or is cut short by a reload, goes back among them. Until the 36th is handed in, nothing shows
which calls were right.
- Proved: a duel's two heats are the same, except that the two animals swap finishing frames. Those are
  the duel's margin apart.
- Proved: only a heat that's still to swim is lined up or rerun. A heat counts just when it was judged to
  its end, belongs to that inquiry and hasn't counted before. It gets the judge's pick, and no other heat
  changes. Picks and duels then stand until a new session.
- Proved: there's a finding just when all 36 are handed in, and it has each duel once each way, with those
  picks. A heat is a race of one pack, so the proofs about which frames spoil a race cover it too.
- Only tested: that the order is random, that the page hands each heat to its inquiry and saves it, what a
  reload or the Back button does, and that the page shows nothing sooner.

**An inquiry never changes the six races, the Emperor's verdict or another inquiry.** Each cue gets one
a session, once race 6 is recorded. "Judge again" clears them with the races.
- Proved: opening an inquiry or recording a heat leaves the races and every other inquiry as they were,
  and two sessions with the same races have the same pairs and verdicts. Opening one does nothing before
  race 6 is recorded, or if the cue has one.
- Only tested: what the cards and the Emperor then show, and clearing.

**The judge can leave between heats, but not during one.** So "Next heat" hands a pick in and lines up
the next, which waits for "Start the heat". That's only tested.

**Opening an inquiry or a finding from its card shows the whole river, or the top of the finding.** That's
only tested.

**The finding goes by how often the suspect was picked.** From 14 to 22 times is "No clear bias". More
favors the suspect's kind and fewer the rival's, if the two-thirds rule holds over the 36 heats. The sway
is the count's distance from 18, divided by 3. So large sways read low, and never above 6.0 frames.
- Proved: the verdict and the sway follow those rules. Nobody is found to favor a side without five more
  mistakes for it than against it, nor if their mistakes all involve one animal, nor if they always pick
  the upper lane.
- Only tested: the wording, the six bars, and the list of mistakes with its photos.

Over 1,000 simulated inquiries of each judge, shared among the four cues:

| A judge | Is told of a bias | Median sway that's told |
|-|-|-|
| who only guesses | 6.1% | |
| who is fair, and whose eye is good to 3 frames | 5.2% | |
| with that eye, swayed by 1 frame | 12.8% | 2.0 |
| swayed by 3 | 75.7% | 2.7 |
| swayed by 5 | 98.8% | 3.7 |
| swayed by 8 | 100% | 5.3 |

A swayed judge counts only if told of the bias that they have. A small sway reads high when it's found,
since none under 1.7 is named. The figures are for one inquiry, and each of the four is another chance.

## Limits

- A reload keeps the races that were judged, but loses the calls of an unfinished one, paused or not.
  Closing the tab loses the session. A rerun discards the packs of that race that were already called.
- A reload during an inquiry opens on the verdict, where the cue's card resumes it. A pick that wasn't
  handed in is lost, so a judge who reloads gets a second look at that heat.
- Pinch zoom can hide lanes, and the finish is still scored. Fingers can't zoom a touch screen while a pack
  swims, but a zoom from before then stays, and a trackpad or a magnifier may zoom at any time. Nor can the
  page tell if another window, or the edge of the screen, hides part of its own.
- If a new window size or a turn of the phone makes the browser stall during a finish, that's a dropped
  frame like any other, and the race is rerun.
- A pause just before a finish is free, and so is a stall just after one. A heat that's paused during its
  finish comes back unchanged, so that's a free look.
- A screen of up to 87 Hz sets its own pace, and if it's steady shows a new frame at each refresh. So a
  race is a quarter faster at 75 Hz, 45% faster at 87 Hz and half as fast at 30 Hz, for the same score.
  Keeping to 60 frames a second would leave some up for 25 ms, at least when a refresh is late, which is a
  drop. For the same reason a race is about 1% faster at 88 Hz, and up to 9% faster from 121 to 131 Hz,
  where each frame gets two refreshes. Any other steady screen shows 60 frames a second.
- "Start over" can leave a phone at the foot of the page, with "Start the race" out of sight.
- The page doesn't warn that an inquiry's finding may be chance.
- The P key doesn't pause in a Russian or Greek keyboard layout, though the button does.
- An early pause on an upright phone can show an almost empty river.
- A saved race isn't checked against its round's pack size and gaps. The page doesn't save one that
  differs, and refusing it would clear the whole session.

## The code

In site/src, rules/ has the rules and their claims, art/ paints the canvases, game.stet has the
state, and views/ has the markup.

It uses Stet's look, icons, tabs, dialog, shortcuts, notices, extra/sortable and extra/data_table. These were
left out:
- extra/zoomable, since the photo is already enlarged, and what it needs is winding through time.
- toasts, since the notice of a rerun has to stay over the river until the judge is ready, and a warning
  mustn't float over it.
- tooltips, since every control is labeled, and is reached by Tab.
