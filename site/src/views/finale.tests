import test_tabs { css }
import ../playing { call_packs }
import ../rules/animals { Animal }
import ../rules/judges
import ../rules/scorecard { Scorecard }
import ../samples { mixed_race, open_with_races, recast_races }

with test_tabs

test "the verdict names each bias, and adds up the session" {
  tab = open_with_races(recast_races())
  expect tab.texts(css(".finale h2")) == ["You favor central lanes and splashers."]
  expect tab.texts(css(".summary"))
    == ["You called 54 of 72 close pairs right, and are hereby named Keeper of the Calendar."]
  expect tab.texts(css(".calendar li")).join(" ")
    == "Rat Ox Goat Horse Rabbit Dog Tiger Snake Pig Monkey Dragon Rooster"
}

test "a perfect judge is cleared" {
  tab = open_with_races(judges.play_session(1, 0.0, _ => 0).scorecards)
  expect tab.is_visible("No bias was found in you.") and tab.is_visible("Eye of Heaven")
  expect tab.texts(css(".rounds .score")) == [
    "By a length 12 frames 12/12 right",
    "By a neck 8 frames 12/12 right",
    "By a head 5 frames 12/12 right",
    "By a nose 3 frames 18/18 right",
    "By a whisker 2 frames 18/18 right",
    "By a breath 1 frame 30/30 right",
  ]
}

// A perfect session, but for this many mistakes. Swapping two neighbors' calls costs just their
// pair, so packs that have a tie are left alone.
fn session_with_mistakes(count: Int) -> List<Scorecard> {
  var cards = judges.play_session(1, 0.0, _ => 0).scorecards, left = count
  for edit card in cards {
    for edit pack in card.packs {
      if pack.pairs().any(it => it.margin() == 0) { continue }
      while left > 0 {
        pair = pack.pairs().first_where(it => it.later.called == it.earlier.called + 1) else break
        for edit ruling in pack.rulings {
          if ruling.swimmer == pair.earlier.swimmer { ruling.called += 1 }
          if ruling.swimmer == pair.later.swimmer { ruling.called -= 1 }
        }

        left -= 1
      }
    }
  }

  cards
}

test "the judge's title changes at 92, 77 and 62 pairs right of 102" {
  set_time_limit(120s)
  (right, title) = each(
    (92, "Eye of Heaven"),
    (91, "Keeper of the Calendar"),
    (77, "Keeper of the Calendar"),
    (76, "Clerk of the Riverbank"),
    (62, "Clerk of the Riverbank"),
    (61, "Ferryman's Apprentice"),
  )
  expect open_with_races(session_with_mistakes(102 - right)).texts(css(".summary"))
    == ["You called {right} of 102 close pairs right, and are hereby named {title}."]
}

test "a guesser's title doesn't read like a bias" {
  tab = open_with_races(judges.play_session(1, 1000.0, _ => 0).scorecards)
  expect tab.texts(css(".summary b")) == ["Ferryman's Apprentice"]
}

test "a judge whose only fault is to put one animal first in its pack is cleared" {
  set_time_limit(120s)
  backed = Animal.all[each(0..12)]
  session = judges.play_session(1, 0.0, swimmer => if swimmer.animal == backed { 1000 } else { 0 })
  expect open_with_races(session.scorecards).texts(css(".finale h2"))
    == ["No bias was found in you."]
}

test "a session is cleared only once the judge agrees" {
  (races, button) = each((6, "Judge again"), (2, "Start over"))
  tab = open_with_races(List.filled(races, mixed_race))
  tab.click(button)
  tab.click("Cancel")
  expect tab.count(css(".race.done")) == races
  tab.click(button)
  tab.click("New session")
  expect tab.is_visible("Race 1 of 6")
  tab.reload()
  expect tab.count(css(".race.done")) == 0
}

test "Start over is offered once a race is recorded, and says what it will clear" {
  set_time_limit(3m)
  tab = open_with_races([])
  expect not tab.is_visible("Start over")
  tab.click("Start the race")
  expect not tab.is_visible("Start over")
  call_packs(tab, 4)
  tab.click("Start over")
  expect tab.is_visible("This session's races and photos will be cleared.")
}
