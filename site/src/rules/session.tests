import random
import ./judges
import ./race { Change }
import ./scorecard { Score, score_of }

test "a perfect eye gets all 102 pairs of a session" {
  session = judges.play_session(each(0..10), 0.0, _ => 0)
  expect score_of(session.pairs()) == Score { right: 102, total: 102 }
  expect session.next_round() is none
}

test "a spoiled race leaves the same round to run" {
  var rng = random.new(1), session = Session()
  var race = Race(lineup.draw_race(rounds[0], edit rng))
  race.start()
  while race.stage == :swimming { race.refresh(100_000) }
  expect race.stage == :spoiled
  session.record(race)
  expect session.pairs().is_empty() and session.next_round() == rounds[0]
}

// Each is about one of the pack's animals, by its position.
type Fiddle = pick(u8) | tie(u8) | move(u8, u8)

fn change_for(fiddle: Fiddle, race: Race) -> Change {
  pack = race.pack().swimmers
  match fiddle {
    :pick(i) => :pick(pack[Int(i) % pack.size].animal)
    :tie(i) => :toggle_tie(pack[Int(i) % pack.size].animal)
    :move(i, to) => :move(pack[Int(i) % pack.size].animal, Int(to) % pack.size)
  }
}

test "the record has the places that the card showed" (seed: Int, fiddles: List<Fiddle>) {
  var rng = random.new(seed), session = Session()
  for round in rounds {
    packs = lineup.draw_race(round, edit rng)
    var race = Race(packs), shown = List<Int?>()
    race.start()
    for pack in packs {
      while race.stage == :swimming { race.refresh(16_667) }
      for fiddle in fiddles { race.change_call(change_for(fiddle, race)) }
      for swimmer in pack.swimmers {
        if not race.call.has(swimmer.animal) { race.change_call(:pick(swimmer.animal)) }
      }

      shown.append(pack.swimmers.map(swimmer => race.place_of(swimmer.animal)))
      race.hand_in()
    }

    session.record(race)
    rulings = session.scorecards[session.scorecards.size - 1].rulings()
    expect rulings.map(ruling => ruling.swimmer) == packs.flat_map(pack => pack.swimmers)
    expect rulings.map(ruling => some(ruling.called)) == shown
    expect json.try_decode<Session>(json.encode(session)) == session
  }
}
