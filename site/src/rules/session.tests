import ../samples { mixed_race, read_session, session_text }
import ./animals { Animal }
import ./duel { Duel, Side }
import ./judges
import ./race { Change }
import ./scorecard { JudgedPack, Score, score_of }

test "a perfect eye gets all 102 pairs of a session" {
  session = judges.play_session(each(0..10), 0.0, _ => 0)
  expect score_of(session.pairs()) == Score { right: 102, total: 102 }
  expect session.next_round() is none
}

test "a spoiled race leaves the same round to run" {
  var rng = random.new(1), session = Session()
  var race = Race(0, lineup.draw_race(rounds[0], edit rng))
  race.start()
  while race.stage == :swimming { race.refresh(100_000) }
  expect race.stage == :spoiled
  session.record(race)
  expect session.pairs().is_empty() and session.next_round() == rounds[0]
}

test "a rerun is a new draw of the round that's due, and only a spoiled race gets one" {
  (judged, gap) = each((0, 12), (1, 8), (5, 1))
  session = Session { scorecards: List.filled(judged, mixed_race) }
  var race = session.line_up(1) else panic("no race is due")
  race.start()
  under_way = copy race
  session.rerun(edit race, 2)
  expect race == under_way

  while race.stage == :swimming { race.refresh(100_000) }
  session.rerun(edit race, 2)
  expect race.stage == :swimming and race.playback.frame == 0 and race.packs != under_way.packs
  expect race.pack().swimmers.map(swimmer => swimmer.finish).filter(it => it > 96).min() == 96 + gap
}

// Each is about one of the pack's animals, by its position.
type Fiddle = pick(u8) | tie(u8) | move(u8, u8)

fn change_for(fiddle: Fiddle, race: Race) -> Change {
  pack = race.pack().swimmers
  match fiddle {
    :pick(i) => :pick(pack[Int(i) % pack.size].animal)
    :tie(i) => :toggle_tie(pack[Int(i) % pack.size].animal)
    :move(i, to) => :move(pack[Int(i) % pack.size].animal, Int(to) % pack.size)
  }
}

test "the record has the places that the card showed" (seed: Int, fiddles: List<Fiddle>) {
  var rng = random.new(seed), session = Session()
  for number, round in rounds {
    packs = lineup.draw_race(round, edit rng)
    var race = Race(number, packs), shown = List<Int?>()
    race.start()
    for pack in packs {
      while race.stage == :swimming { race.refresh(16_667) }
      for fiddle in fiddles { race.change_call(change_for(fiddle, race)) }
      for swimmer in pack.swimmers {
        if not race.call.has(swimmer.animal) { race.change_call(:pick(swimmer.animal)) }
      }

      shown.append(pack.swimmers.map(swimmer => race.place_of(swimmer.animal)))
      race.hand_in()
    }

    session.record(race)
    rulings = session.scorecards[session.scorecards.size - 1].rulings()
    expect rulings.map(ruling => ruling.swimmer) == packs.flat_map(pack => pack.swimmers)
    expect rulings.map(ruling => some(ruling.called)) == shown
    expect Session.from_saved(json.encode(session)) == session
  }
}

fn is_readable(races: List<Scorecard>) -> Bool { read_session(races) is not none }

test "a saved session has at most six races" {
  count = each(0..=7)
  expect is_readable(List.filled(count, mixed_race)) == (count <= 6)
}

fn is_refused(damage: fn(edit List<JudgedPack>)) -> Bool {
  var card = copy mixed_race
  damage(edit card.packs)
  not is_readable([card]) and not is_readable([mixed_race, card])
}

test "a saved race has each of the twelve once, in a lane of its own" {
  expect is_refused((edit packs) => packs.clear())
  expect is_refused((edit packs) => packs.truncate(3))
  expect is_refused((edit packs) => packs[1].rulings[0].swimmer.animal = :ox)
  expect is_refused((edit packs) => packs[1].rulings[0].swimmer.lane = 1)
}

test "a saved race has places that a judge could have given" {
  // The goat was called third, behind the rat and the ox. It could have been tied with the ox.
  place = each(-1, 0, 1, 2, 3, 4, 13)
  expect is_refused((edit packs) => packs[0].rulings[2].called = place) == (place is not 2 | 3)
  expect is_refused((edit packs) => {
    packs[0].rulings[2].called = 4
    packs[1].rulings[1].called = 3
  })
}

test "a saved race has packs that could have been swum" {
  expect is_refused((edit packs) => packs[0].rulings[2].swimmer.finish = 260)
  expect is_refused((edit packs) => packs[3].rulings[0].swimmer.finish = 1 << 52)
  expect is_refused((edit packs) => {
    goat = packs[0].rulings.remove(2)
    packs.insert(1, JudgedPack { rulings: [goat] })
  })
}

test "no judge is accused or cleared before the sixth race" (seed: Int, cue: Cue, sway: i8) {
  cards = judges.play_session(seed, 3.0, swimmer => Int(sway) * cue.amount(swimmer)).scorecards
  for count in 0..=6 {
    verdict = Session { scorecards: cards[..count] }.verdict(cue)
    expect (verdict is :untested | :pending) == (count < 6)
  }
}

test "a cue gets one inquiry, and only once race 6 is recorded" {
  races = each(0, 5, 6)
  var session = Session { scorecards: List.filled(races, mixed_race) }
  session.open_inquiry(:leap, 1)
  session.open_inquiry(:leap, 2)
  expect session.inquiries == List.filled(Int(races == 6), Inquiry(:leap, 1))
}

test "a heat changes only its own inquiry, and it's all read back" (heats: List<Cue>) {
  var session = Session { scorecards: List.filled(6, mixed_race) }
  for seed, cue in heats {
    before = copy session
    session.open_inquiry(cue, u64(seed))
    race = session.inquiry(cue)?.line_up(u64(seed)) else continue
    session.record_heat(cue, judges.swim_heat(race, race.pack().swimmers[0].animal))
    expect session.inquiry(cue)?.handed_in() == heats[..seed + 1].count(it => it == cue)
    expect session.scorecards == before.scorecards
    expect Cue.all.all(other => other == cue or session.inquiry(other) == before.inquiry(other))
  }

  expect Session.from_saved(json.encode(session)) == session
}

// An inquiry as it's saved, but with none of its rules.
data Forged { cue: Cue, duels: List<Duel>, picks: List<Side?> }
Forged is Json

fn forged(cue: Cue) -> Forged {
  json.decode<Forged>(json.encode(judges.hold_inquiry(cue, 1, heat => heat.winner, heats: 3)))
}

fn saved_with(races: Size, inquiries: List<Forged>) -> Text {
  session_text(List.filled(races, mixed_race), inquiries)
}

test "a saved session has inquiries only after six races, and at most one for a cue" {
  expect Session.from_saved(saved_with(6, Cue.all.map(forged)))?.inquiries.size == 4
  expect Session.from_saved(saved_with(5, [forged(:size)])) is none
  expect Session.from_saved(saved_with(6, [forged(:size), forged(:lane), forged(:size)])) is none
}

fn is_forgery(cue: Cue, damage: fn(edit Forged)) -> Bool {
  var held = forged(cue)
  damage(edit held)
  Session.from_saved(saved_with(6, [held])) is none
}

test "a saved inquiry has 18 duels, and room for one pick in each of their heats" {
  expect is_forgery(:leap, (edit it) => it.duels.truncate(17))
  expect is_forgery(:leap, (edit it) => it.duels.push(it.duels[0]))
  expect is_forgery(:leap, (edit it) => it.picks.truncate(3))
  expect is_forgery(:leap, (edit it) => it.picks.push(none))

  text = saved_with(6, [forged(:leap)])
  for (sound, damaged) in [
    (`["suspect"`, `["tie"`),
    (`"margin":1`, `"margin":0`),
    (`"leap"`, `"luck"`),
  ] {
    expect Session.from_saved(text.replace(sound, damaged)) is none
  }
}

// In the first duel, the margin is 5 and the suspect has the upper lane.
fn has_forged_lanes(cue: Cue, suspect: Int, rival: Int) -> Bool {
  is_forgery(cue, (edit it) => {
    it.duels[0].suspect.lane = suspect
    it.duels[0].rival.lane = rival
  })
}

fn has_forged_animals(cue: Cue, suspect: Animal, rival: Animal) -> Bool {
  is_forgery(cue, (edit it) => {
    it.duels[0].suspect.animal = suspect
    it.duels[0].rival.animal = rival
  })
}

test "a saved duel is between two animals that differ in its cue alone" {
  expect not has_forged_lanes(:lane, 5, 11) and not has_forged_lanes(:size, 3, 10)
  expect has_forged_lanes(:lane, 5, 10) and has_forged_lanes(:lane, 4, 11)
  expect has_forged_lanes(:lane, 1, 5) and has_forged_lanes(:size, 4, 5)
  expect is_forgery(:size, (edit it) => it.duels[3].rival.lane = it.duels[3].suspect.lane)

  expect not has_forged_animals(:splash, :dog, :pig)
  expect has_forged_animals(:splash, :dog, :dog) and has_forged_animals(:leap, :rat, :ox)
  expect is_forgery(:size, (edit it) => it.duels[0].rival.animal = :dog)

  for cue in Cue.all {
    expect is_forgery(cue, (edit it) => {
      it.duels[0].suspect.lunge = 150
      it.duels[0].rival.lunge = 150
    })

    expect is_forgery(cue, (edit it) => {
      it.duels[0].suspect.splashes = true
      it.duels[0].rival.splashes = true
    })
  }
}

test "a saved inquiry shares out its margins, upper lanes and animals" {
  expect is_forgery(:leap, (edit it) => it.duels[0].margin = 3)
  expect has_forged_lanes(:size, 10, 3)

  // The dog is in three duels already.
  extra = each(2, 3)
  is_refused_with_extra = is_forgery(:splash, (edit it) => {
    for _ in 0..extra {
      at = it.duels.find_where(other => other.rival.animal.build == :medium and not other.has(:dog))
      it.duels[at else panic("no duel is left")].rival.animal = :dog
    }
  })

  expect is_refused_with_extra == (extra == 3)
}
