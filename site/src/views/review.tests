import test_tabs { css }
import ../rules/scorecard { Ruling }
import ../samples { mixed_race, open_with_races, ruling }

with test_tabs

test "the result lists all twelve by frame, beside the judge's call" {
  tab = open_with_races([mixed_race])
  tab.click("Review race 1")
  expect tab.texts(css(".result h2")) == ["9 of 12 close pairs right"]
  expect tab.texts(css(".result tbody tr")) == [
    "1 Rat 96 1st ✓", "2 Ox 100 2nd ✓", "3 Goat 104 3rd ✓",
    "4 Rabbit 260 5th ✗", "5 Horse 261 4th ✗", "6 Dog 266 6th ✓",
    "7 Snake 420 8th ✗", "7 Tiger 420 7th ✓", "9 Pig 425 9th ✓",
    "10 Monkey 580 10th ✓", "11 Rooster 585 11th ✓", "12 Dragon 588 11th ✗",
  ]
}

test "the review opens on the first mistake, and explains each kind" {
  tab = open_with_races([mixed_race])
  tab.click("Review race 1")
  expect tab.texts(css("[role=tab]")) == ["Pack 1 ✓", "Pack 2 ✗", "Pack 3 ✗", "Pack 4 ✗"]
  expect tab.texts(css(".mistakes li"))
    == ["✗ Rabbit beat Horse by 1 frame. You gave it to Horse. bigger more central splashed"]
  tab.click("Pack 3 ✗")
  expect tab.texts(css(".mistakes li")) == ["✗ Snake and Tiger tied. You gave it to Tiger."]
  tab.click("Pack 4 ✗")
  expect tab.texts(css(".mistakes li"))
    == ["✗ Rooster beat Dragon by 3 frames. You called a tie. bigger more central"]
  tab.click("Pack 1 ✓")
  expect tab.texts(css(".mistakes li"))
    == ["✓ The photo agrees with you on every pair in this pack."]
}

// The tags after a first race in which these two take the places of the rabbit and the horse.
fn tags_for(rabbit: Ruling, horse: Ruling) -> List<Text> {
  var card = copy mixed_race
  card.packs[1].rulings[0] = rabbit
  card.packs[1].rulings[1] = horse
  tab = open_with_races([card])
  tab.click("Review race 1")
  expect tab.count(css(".mistakes li", showing: "Rabbit")) == 1
  tab.texts(css(".lure"))
}

test "the tags describe the true loser, whether it was put first or tied" {
  horse = ruling(:horse, 7, 260, each(5, 4), splashes: true)
  expect tags_for(ruling(:rabbit, 3, 261, 4), horse) == ["smaller", "further out", "quiet"]
}

test "one mistake can have tags that point both ways, always in the same order" {
  expect tags_for(ruling(:rabbit, 7, 261, 4, lunge: 150), ruling(:horse, 3, 260, 5, splashes: true))
    == ["smaller", "more central", "leapt", "quiet"]
  expect tags_for(ruling(:rabbit, 7, 260, 5, lunge: 150), ruling(:horse, 3, 261, 4, splashes: true))
    == ["bigger", "further out", "steady", "splashed"]
}

test "a true tie has no tags" {
  expect tags_for(ruling(:rabbit, 3, 260, 5), ruling(:horse, 7, 260, 4, splashes: true)).is_empty()
}

test "an old race can't be opened while another is under way" {
  tab = open_with_races([mixed_race])
  tab.click("Review race 1")
  tab.click("Next race")
  tab.click("Start the race")
  expect tab.is_disabled("Review race 1")
}
