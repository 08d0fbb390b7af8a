import test_tabs { css, open_tab }
import ../rules/bias { Cue }
import ../rules/judges
import ../samples { mixed_race, open_after }

with test_tabs

const too_few = "Too few pairs to say"

test "before any race, nothing is said about the judge" {
  tab = open_tab("/")
  expect tab.count(css(".cue h3", text: too_few)) == 4
  expect tab.count(css(".cue b", text: "none yet")) == 8
}

test "each pair is counted under the arrangement that it tested" {
  tab = open_after([mixed_race])
  expect tab.texts(css(".cue .score")) == [
    "When the bigger one won 4/4 right", "When the smaller one won 5/7 right",
    "When the inner one won 4/4 right", "When the outer one won 3/5 right",
    "When the leaper won 2/2 right", "When the steady one won none yet",
    "When the splasher won 1/1 right", "When the quiet one won 0/1 right",
  ]
  expect tab.count(css(".cue h3", text: too_few)) == 4

  bars = tab.bounding_boxes(css(".cue .right"))
  expect (bars[3].width / bars[2].width).is_near(0.6, 0.01)
}

// By now the leaper has won ten pairs, but it has never lost one.
test "a bias is named only where both arrangements were tested" {
  tab = open_after(List.filled(5, mixed_race))
  expect tab.texts(css(".cue h3"))
    == ["No clear bias", "You favor central lanes", too_few, "You favor splashers"]
}

test "a judge with a strong taste hears it called by the right name" {
  set_time_limit(120s)
  (cue, head_start, name) = each(
    (Cue.size, 20, "big animals"),
    (Cue.size, -20, "small animals"),
    (Cue.lane, 20, "central lanes"),
    (Cue.lane, -20, "outer lanes"),
    (Cue.leap, 20, "last-second leapers"),
    (Cue.leap, -20, "steady swimmers"),
    (Cue.splash, 20, "splashers"),
    (Cue.splash, -20, "quiet swimmers"),
  )
  session = judges.play_session(1, 0.0, swimmer => head_start * cue.amount(swimmer))
  expect open_after(session.scorecards).texts(css(".biased h3")) == ["You favor {name}"]
}
