import test_tabs { css }
import ../rules/animals { Animal }
import ../rules/judges
import ../samples { mixed_race, open_after, recast_races }

with test_tabs

test "the verdict names each bias, and adds up the session" {
  tab = open_after(recast_races())
  expect tab.texts(css(".finale h2")) == ["You favor central lanes and splashers."]
  expect tab.texts(css(".summary"))
    == ["You called 54 of 72 close pairs right, and are hereby named Keeper of the Calendar."]
  expect tab.texts(css(".calendar li")).join(" ")
    == "Rat Ox Goat Horse Rabbit Dog Tiger Snake Pig Monkey Dragon Rooster"
}

test "a perfect judge is cleared" {
  tab = open_after(judges.play_session(1, 0.0, _ => 0).scorecards)
  expect tab.is_visible("No bias was found in you.") and tab.is_visible("Eye of Heaven")
  expect tab.texts(css(".rounds .score")) == [
    "By a length 12 frames 12/12 right",
    "By a neck 8 frames 12/12 right",
    "By a head 5 frames 12/12 right",
    "By a nose 3 frames 18/18 right",
    "By a whisker 2 frames 18/18 right",
    "By a breath 1 frame 30/30 right",
  ]
}

test "a guesser's title doesn't read like a bias" {
  tab = open_after(judges.play_session(1, 1000.0, _ => 0).scorecards)
  expect tab.texts(css(".summary b")) == ["Ferryman's Apprentice"]
}

test "a judge whose only fault is to put one animal first in its pack is cleared" {
  set_time_limit(120s)
  backed = Animal.all[each(0..12)]
  session = judges.play_session(1, 0.0, swimmer => if swimmer.animal == backed { 1000 } else { 0 })
  expect open_after(session.scorecards).texts(css(".finale h2")) == ["No bias was found in you."]
}

test "a session is cleared only once the judge agrees" {
  (races, button) = each((6, "Judge again"), (2, "Start over"))
  tab = open_after(List.filled(races, mixed_race))
  tab.click(button)
  tab.click("Cancel")
  expect tab.count(css(".race.done")) == races
  tab.click(button)
  tab.click("New session")
  expect tab.is_visible("Race 1 of 6")
  tab.reload()
  expect tab.count(css(".race.done")) == 0
}
