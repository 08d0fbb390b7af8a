import test_tabs { css, open_tab }
import ../samples { mixed_race, open_after }

with test_tabs

const too_few = "Too few pairs to say"

test "before any race, nothing is said about the judge" {
  tab = open_tab("/")
  expect tab.count(css(".cue h3", text: too_few)) == 4
  expect tab.count(css(".cue b", text: "no pairs yet")) == 8
}

test "each pair is counted under the arrangement that it tested" {
  tab = open_after([mixed_race])
  expect tab.texts(css(".cue .score")) == [
    "The bigger one won 4 of 4", "The smaller one won 5 of 7",
    "The inner one won 4 of 4", "The outer one won 3 of 5",
    "The leaper won 2 of 2", "The steady one won no pairs yet",
    "The splasher won 1 of 1", "The quiet one won 0 of 1",
  ]
  expect tab.count(css(".cue h3", text: too_few)) == 4

  bars = tab.bounding_boxes(css(".cue .right"))
  expect (bars[3].width / bars[2].width).is_near(0.6, 0.01)
}

// By now the leaper has won ten pairs, but it has never lost one.
test "a bias is named only where both arrangements were tested" {
  tab = open_after(List.filled(5, mixed_race))
  expect tab.texts(css(".cue h3"))
    == ["No clear bias", "You favor central lanes", too_few, "You favor splashers"]
}
