import ../samples { mixed_race }
import ./judges
import ./race { Change }
import ./scorecard { JudgedPack, Score, score_of }

test "a perfect eye gets all 102 pairs of a session" {
  session = judges.play_session(each(0..10), 0.0, _ => 0)
  expect score_of(session.pairs()) == Score { right: 102, total: 102 }
  expect session.next_round() is none
}

test "a spoiled race leaves the same round to run" {
  var rng = random.new(1), session = Session()
  var race = Race(0, lineup.draw_race(rounds[0], edit rng))
  race.start()
  while race.stage == :swimming { race.refresh(100_000) }
  expect race.stage == :spoiled
  session.record(race)
  expect session.pairs().is_empty() and session.next_round() == rounds[0]
}

test "a rerun is a new draw of the round that's due, and only a spoiled race gets one" {
  (judged, gap) = each((0, 12), (1, 8), (5, 1))
  session = Session { scorecards: List.filled(judged, mixed_race) }
  var race = session.line_up(1) else panic("no race is due")
  race.start()
  under_way = copy race
  session.rerun(edit race, 2)
  expect race == under_way

  while race.stage == :swimming { race.refresh(100_000) }
  session.rerun(edit race, 2)
  expect race.stage == :swimming and race.playback.frame == 0 and race.packs != under_way.packs
  expect race.pack().swimmers.map(swimmer => swimmer.finish).filter(it => it > 96).min() == 96 + gap
}

// Each is about one of the pack's animals, by its position.
type Fiddle = pick(u8) | tie(u8) | move(u8, u8)

fn change_for(fiddle: Fiddle, race: Race) -> Change {
  pack = race.pack().swimmers
  match fiddle {
    :pick(i) => :pick(pack[Int(i) % pack.size].animal)
    :tie(i) => :toggle_tie(pack[Int(i) % pack.size].animal)
    :move(i, to) => :move(pack[Int(i) % pack.size].animal, Int(to) % pack.size)
  }
}

test "the record has the places that the card showed" (seed: Int, fiddles: List<Fiddle>) {
  var rng = random.new(seed), session = Session()
  for number, round in rounds {
    packs = lineup.draw_race(round, edit rng)
    var race = Race(number, packs), shown = List<Int?>()
    race.start()
    for pack in packs {
      while race.stage == :swimming { race.refresh(16_667) }
      for fiddle in fiddles { race.change_call(change_for(fiddle, race)) }
      for swimmer in pack.swimmers {
        if not race.call.has(swimmer.animal) { race.change_call(:pick(swimmer.animal)) }
      }

      shown.append(pack.swimmers.map(swimmer => race.place_of(swimmer.animal)))
      race.hand_in()
    }

    session.record(race)
    rulings = session.scorecards[session.scorecards.size - 1].rulings()
    expect rulings.map(ruling => ruling.swimmer) == packs.flat_map(pack => pack.swimmers)
    expect rulings.map(ruling => some(ruling.called)) == shown
    expect Session.from_saved(json.encode(session)) == session
  }
}

fn is_readable(scorecards: List<Scorecard>) -> Bool {
  Session.from_saved("\{\"scorecards\":{json.encode(scorecards)}}") is not none
}

test "a saved session has at most six races" {
  count = each(0..=7)
  expect is_readable(List.filled(count, mixed_race)) == (count <= 6)
}

fn is_refused(damage: fn(edit List<JudgedPack>)) -> Bool {
  var card = copy mixed_race
  damage(edit card.packs)
  not is_readable([card]) and not is_readable([mixed_race, card])
}

test "a saved race has each of the twelve once, in a lane of its own" {
  expect is_refused((edit packs) => packs.clear())
  expect is_refused((edit packs) => packs.truncate(3))
  expect is_refused((edit packs) => packs[1].rulings[0].swimmer.animal = :ox)
  expect is_refused((edit packs) => packs[1].rulings[0].swimmer.lane = 1)
}

test "a saved race has places that a judge could have given" {
  // The goat was called third, behind the rat and the ox. It could have been tied with the ox.
  place = each(-1, 0, 1, 2, 3, 4, 13)
  expect is_refused((edit packs) => packs[0].rulings[2].called = place) == (place is not 2 | 3)
  expect is_refused((edit packs) => {
    packs[0].rulings[2].called = 4
    packs[1].rulings[1].called = 3
  })
}

test "a saved race has packs that could have been swum" {
  expect is_refused((edit packs) => packs[0].rulings[2].swimmer.finish = 260)
  expect is_refused((edit packs) => packs[3].rulings[0].swimmer.finish = 1 << 52)
  expect is_refused((edit packs) => {
    goat = packs[0].rulings.remove(2)
    packs.insert(1, JudgedPack { rulings: [goat] })
  })
}

test "no judge is accused or cleared before the sixth race" (seed: Int, cue: Cue, sway: i8) {
  cards = judges.play_session(seed, 3.0, swimmer => Int(sway) * cue.amount(swimmer)).scorecards
  for count in 0..=6 {
    verdict = Session { scorecards: cards[..count] }.verdict(cue)
    expect (verdict is :untested | :pending) == (count < 6)
  }
}
