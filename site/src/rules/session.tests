import random
import ./judges
import ./scorecard { Score, score_of }

test "a perfect eye gets all 102 pairs of a session" {
  session = judges.play_session(each(0..10), 0.0, _ => 0)
  expect score_of(session.pairs()) == Score { right: 102, total: 102 }
  expect session.next_round() is none
}

test "a spoiled race leaves the same round to run" {
  var rng = random.new(1), session = Session()
  var race = Race(lineup.draw_race(rounds[0], edit rng))
  race.start()
  while race.stage == :swimming { race.refresh(100_000) }
  expect race.stage == :spoiled
  session.record(race)
  expect session.pairs().is_empty() and session.next_round() == rounds[0]
}
