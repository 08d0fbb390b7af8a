# Judge at the Riverbank

The twelve animals of the zodiac swim for the bank, the rat riding the ox, and you call the finish.
Six races close from 12 frames between noses to 1. A photo finish settles each, and your mistakes
show whether you favor big animals, central lanes, last-second leapers or splashers.

It's written in Stet, whose pages are experimental. It has been tried only in Chromium.

    stet run --watch                    # serves it at http://127.0.0.1:8080, with Node 22.15 or later
    stet prove --thorough
    stet test --thorough --scripts      # needs Chromium
    stet release                        # writes the site to site/dist

## How to play

1. **Watch the striped line.** The twelve arrive in packs of three, then four, and at last six. If
   you're interrupted, press "Pause" or the P key.
2. **Call each pack** while the race waits, by picking its animals on the bank, first to last. Tab
   and Enter work too. Pick one again to take it back. On your card, drag a name or mark a tie.
3. **Face the photo.** It's made as a real one is, from one thin slice of the line for each frame.
   Wind it back and forth, and read which pairs you got wrong. You score for each pair in a pack.
4. **Hear the verdict** after race 6. Until then each cue's card has its bars, which grow after every
   race. The Size and Lanes cards list the three sizes and the three bands.
5. **Hold an inquiry** into any cue, from its card, to look for a bias that six races would miss. Two
   animals swim in each of 36 heats, and you pick the winner. The finding says how far you're swayed.

## The rules that it keeps

**Finishing order comes from whole frame numbers, and animals on the same frame are tied.**
- Proved: an animal places ahead of another just when its frame is earlier, and they share a place
  just when it's the same. A pair is marked right just when the judge put the earlier animal ahead,
  or tied two that were on the same frame. So a backward call is always wrong.
- Proved: a race's frames never change once it's drawn, and nor does a call once it's handed in. Its
  record has those frames and the judge's places, and recording it leaves earlier races as they
  were. Provided that no animal was drawn twice, those places are the numbers worked out for the card.
- Proved: the position that's worked out for a nose is short of the line before its frame, on the
  line at that frame, and past it afterward. It reaches the camera's slit on that frame too.
- Only tested: that no animal is drawn twice, and that the river and the photo are painted at those
  positions. Tests read the pixels of all twelve noses in a photo. On the river, they read each nose
  on its frame, the one before and the one after, in three draws of the last race. Between them,
  those have every animal both leap and swim, except that the rat always leaps and the ox never does.

**A race with a dropped frame at the finish is rerun without penalty.** A finish runs from 10 frames
before a pack's first touch to 3 after its last. At 60 Hz or faster, a frame is dropped if it stays
up for 25 ms, however many refreshes that takes. A slower screen is allowed half as long again as
the quickest of its last 41 refreshes, and never 50 ms. So a steady 30 Hz screen shows every frame,
at half speed, but one that stutters between 30 and 60 Hz in a finish has its race rerun. A screen of
up to 83 Hz shows a new frame at each refresh, so at 75 Hz a race is a quarter faster. To keep to 60
frames a second there, some would have to stay up for 27 ms. A frame is also dropped if a busy page
paints it late, by taking 8.3 ms longer after its refresh than it took for the frame before. A slow
screen is allowed up to twice that.
- Proved: a race never skips a frame, and times each one from the refresh that first shows it. It's
  spoiled just when a frame of a finish is dropped, and a pack isn't called until its finish is over.
  A stay of 50 ms is always a drop, and one under 25 ms never is. In between, it's a drop at 1.5
  times any recent gap between refreshes, and up to 49 ms it isn't if it's within 1.4 times them all.
  Playback never keeps a frame for a refresh that would, on time, bring it to 25 ms. A paint
  that's 17 ms late is always a drop, and one that's within 8.3 ms never is.
- Proved: a spoiled race stays spoiled. Its rerun is a draw of the round that's due, from the first
  frame, with nothing called. The page's `rerun` makes that rerun, and doesn't touch what's saved.
  The page saves only when a race or a heat is finished, when an inquiry is opened, or when the judge
  has agreed to start over.
- Only tested: measuring the gaps, painting each frame, that the button calls `rerun` with the page's
  own session and a new seed, and that what's saved is the session with that race recorded. Tests
  make a paint late with a fake stopwatch, and the real one was only tried by hand. A frame that the
  browser or the screen loses after the page has painted it isn't noticed.

**A bias is named only after the sixth race, and after both arrangements have been tested.** For size,
those are "the bigger one won" and "the smaller one won". A true tie is neither. A cue's card says
"Too few pairs to say" until each has five pairs, and then "Verdict after race 6" until that's recorded.
- Proved: until six races are recorded, the judge is neither accused nor cleared, and after that no
  verdict is held back. The page can't get a verdict except through that rule, or from a finished
  inquiry, which has its own rules below.
- Proved: any two animals of a pack make exactly one pair, and there are no others. A cue has too few
  pairs just when the session's races have under five in one arrangement, and only a verdict that
  finds a bias has a name. Nobody is found to favor a kind of animal unless they were wrong more often
  when that kind lost than when it won. The lanes fall into three bands, by distance from the edge.
- Only tested: which animals count as bigger, leaping or splashing, which name goes with which bias,
  that the page shows those verdicts, and the statistics that tell a bias from chance. No claim says
  that a bias is ever found.

**A bias can't rest on one animal.** A judge's lean toward a kind of animal is the share of pairs that
they got wrong when that kind lost, less the share when it won. It's 0 if either arrangement has no
pairs. A lean that's beyond chance is named only if two thirds of it remain, whichever one animal's
pairs are left out. So a judge whose mistakes all involve one animal is told of no bias. A lean that
fails only this rule gets "No clear bias" and, for instance, "Too much rests on the Rat." That's the
animal whose absence leaves the least lean, and of equals the first in the zodiac. The bars and scores
count every animal's pairs.
- Proved: a lean that's beyond chance is a bias just when two thirds of it, in exact fractions, remain
  without each of the twelve. Otherwise the animal that's blamed is the one described above.
- Proved: a judge who called every two animals of a pack rightly, except where one of them was a
  certain animal, is found to have no bias, in any draw.
- Only tested: the test for chance, and what the cards, their bars and the Emperor then show.

A bias can still be named by chance, since four cues are tried. Over 1,000 simulated sessions of each:

| A judge | Is told of a bias |
|-|-|
| who only guesses | 7.5% |
| whose eye is good to 3 frames | 3.3% |
| with that eye, who always puts the Rat first in its pack | 5.7% |

A judge whose eye is good to 3 frames but is swayed by 5 has to be caught at least 80% of the time.
It's 99.8% for size, 99.5% for lanes, 90.2% for leaps and 84.6% for splashes. It's a game, and wasn't
tried on people.

It's also proved that a call has only its own pack's animals, each at most once, and can't be handed
in with one left out. Dragging, tying and taking back, that the draws are fair, and all else that the
page shows, is only tested. No proof covers a sum that overflows, which takes a frame near 10^16.

**The tags on a mistake are facts, and go both ways.** From the first race, they give each cue in which
the true loser differs from the winner: "bigger" or "smaller", "more central" or "further out", "leapt"
or "steady", and "splashed" or "quiet". A true tie has none. They're only tested.

**The judge can see what they're marked on,** which is only tested. Each pack starts with all twelve
lanes in the window, though scrolling away after that isn't noticed. While the browser resets its
graphics, the race waits, or is rerun if it's at a finish, and then the canvas is painted afresh.
On a sideways phone, "Next pack" is in view with all twelve lanes, and covers none, though marking a tie
on the card may take a scroll. The photo's captions and ruler numbers are never under 11 pixels.
A fully developed photo hints, at the foot of its replay, that winding back shows the swimmers.

**A race counts only as the round that it was drawn for.** The Back button can revive an earlier visit
after the tab's session has moved on. That page then drops its race, and lines up the one that's due.
- Proved: a finished race is recorded just when its round is the one that's due, so never as a seventh.
- Only tested: that the race on the river is the one that the page announces.

**A saved session is checked each time that it's read,** and the check is only tested. It can have at
most six races. Each needs all twelve animals in lanes of their own, in packs that arrive in turn, with
places that a judge could have given. It can have an inquiry only after six races, and only one for
each cue, whose duels have to keep the rules below. Otherwise the page starts afresh.

## Pausing

**A pause changes no finishing frame and nothing that's recorded, and carrying on skips no frame.** The
judge can pause whenever a pack or a heat is swimming, as often and as long as they like. The picture
stands still, nobody can be picked, and whatever a race rules out stays ruled out. Carrying on brings all
twelve lanes back into the window. The second click of a double click on another button doesn't pause.
- Proved: only a pack that's swimming can be paused, and only the judge's switch starts or ends a pause.
  Meanwhile the frame, the finishing frames and the calls stay as they were. However long it lasts, the
  next refresh moves the race on by a frame at most. Only a finished race or heat is ever saved.
- Only tested: the button and where it is, the P key, the still picture, what's disabled, the speed
  afterward, and reloads. A phone's opening pan waits for a pause too, which was only tried by hand.

**A pause during a finish has its race or heat rerun, without penalty.** A frame is timed through a pause,
so one of a finish is dropped like any other that stays up. Otherwise the judge could step through a finish
and read off its order. The swimmers stop as usual, but "Carry on" then offers the rerun, and says why.
- Proved: if a frame of a finish is paused for a gap of 50 ms or more, the first refresh after carrying
  on spoils the race. On any other frame, that refresh never does.
- Only tested: pauses of many short gaps, that the page goes on timing during one, the notice, and that
  such a rerun doesn't count toward the lighter picture that a struggling device gets.

## Inquiries

**An inquiry has 18 duels, which differ in its cue alone.** Each sets a suspect (big, central, leaping
or splashing) against a rival (small, outer, steady or quiet). Nobody leaps or splashes unless that's
the cue, and nobody rides. Six have a margin of 1 frame, six of 3 and six of 5, and at each margin the
suspect has the upper lane in three. No animal is in more than five.
- That's checked each time that an inquiry is drawn or read. The draw and the check are only tested, and
  so is the picture, in which tests read the Rat's and the Ox's noses as they leap and as they swim.

**A finished inquiry counts each duel exactly once each way, and no finding comes sooner.** A duel's two
heats differ only in who wins. Each heat is drawn at random from those still to swim. One that drops a
frame, or is cut short by a reload, goes back among them. Until the 36th is handed in, nothing shows
which calls were right.
- Proved: a duel's two heats are the same but for swapped finishing frames, which are its margin apart.
  The heat that's lined up or rerun is one that's still to swim. An inquiry takes a heat just when it was
  judged to its end, is one of its own and has no pick yet. Only that heat then gains a pick, which is the
  judge's. Neither a pick nor a duel changes after that, short of a new session.
- Proved: there's a finding just when all 36 are handed in, and it has each duel once each way, with those
  picks. A heat is a race of one pack, so the proofs about which frames spoil a race cover it too.
- Only tested: that the order is random, that the page hands each heat to its inquiry and saves it, what a
  reload or the Back button does, and that the page shows nothing sooner.

**An inquiry never changes the six races, the Emperor's verdict or another inquiry.** Each cue gets one
a session, once race 6 is recorded. "Judge again" clears them with the races.
- Proved: opening an inquiry or recording a heat leaves the races and every other inquiry as they were,
  and two sessions with the same races have the same pairs and verdicts. Opening one does nothing before
  race 6 is recorded, or if the cue has one.
- Only tested: what the cards and the Emperor then show, and clearing.

**The judge can leave between heats, but not during one.** So "Next heat" hands a pick in and lines up
the next, which waits for "Start the heat". That's only tested.

**Opening an inquiry or a finding from its card shows the whole river, or the top of the finding.** That's
only tested.

**The finding goes by how often the suspect was picked.** From 14 to 22 times is "No clear bias". More
favors the suspect's kind and fewer the rival's, if the two-thirds rule holds over the 36 heats. The sway
is the count's distance from 18, divided by 3. So large sways read low, and never above 6.0 frames.
- Proved: the verdict and the sway follow those rules. Nobody is found to favor a side without five more
  mistakes for it than against it, nor if their mistakes all involve one animal, nor if they always pick
  the upper lane.
- Only tested: the wording, the six bars, and the list of mistakes with its photos.

Over 1,000 simulated inquiries of each judge, shared among the four cues:

| A judge | Is told of a bias | Median sway that's told |
|-|-|-|
| who only guesses | 6.1% | |
| who is fair, and whose eye is good to 3 frames | 5.2% | |
| with that eye, swayed by 1 frame | 12.8% | 2.0 |
| swayed by 3 | 75.7% | 2.7 |
| swayed by 5 | 98.8% | 3.7 |
| swayed by 8 | 100% | 5.3 |

A swayed judge counts only if told of the bias that they have. A small sway reads high when it's found,
since none under 1.7 is named. The figures are for one inquiry, and each of the four is another chance.

## Limits

- A reload keeps the races that were judged, but loses the calls of an unfinished one, paused or not.
  Closing the tab loses the session. A rerun discards the packs of that race that were already called.
- A reload during an inquiry opens on the verdict, where the cue's card resumes it. A pick that wasn't
  handed in is lost, so a judge who reloads gets a second look at that heat.
- A pause just before a finish or just after it is free, and its still picture can hint at the order.
- A race is a quarter faster on a 75 Hz screen, and half as fast at 30 Hz, for the same score.
- A saved race isn't checked against its round's pack size and gaps. The page doesn't save one that
  differs, and refusing it would clear the whole session.

## The code

In site/src, rules/ has the rules and their claims, art/ paints the canvases, game.stet has the
state, and views/ has the markup.

It uses Stet's look, icons, tabs, dialog, shortcuts, extra/sortable and extra/data_table. These were
left out:
- extra/zoomable, since the photo is already enlarged, and what it needs is winding through time.
- toasts, since the notice of a rerun has to stay over the river until the judge is ready.
- tooltips, since every control is labeled, and is reached by Tab.
