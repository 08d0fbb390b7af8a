// Simulated judges, who play whole sessions by the rules.
import random { Rng }
import ./animals { Animal }
import ./bias { Cue }
import ./duel { Duel, Side }
import ./inquiry { Heat, Inquiry }
import ./lineup
import ./race { Race }
import ./session { Session }
import ./swimmer { Swimmer }

// The judge sees each touch `head_start` frames early, give or take `noise` frames.
pub fn play_session(seed: Int, noise: F64, head_start: fn(Swimmer) -> Int) -> Session {
  var rng = random.new(seed), session = Session()
  for number, round in lineup.rounds {
    var race = Race(number, lineup.draw_race(round, edit rng))
    race.start()
    while race.stage != :finished {
      while race.stage == :swimming { race.refresh(16_667) }
      call_pack(edit race, edit rng, noise, head_start)
    }

    session.record(race)
  }

  session
}

fn call_pack(edit race: Race, edit rng: Rng, noise: F64, head_start: fn(Swimmer) -> Int) {
  var sightings = List<(F64, Swimmer)>()
  for swimmer in race.pack().swimmers {
    sightings.push((F64(swimmer.finish - head_start(swimmer)) + noise * rng.normal(), swimmer))
  }

  sightings.sort_with((a, b) => a.0 < b.0)
  for i, (seen, swimmer) in sightings {
    race.change_call(:pick(swimmer.animal))
    if i > 0 and seen == sightings[i - 1].0 { race.change_call(:toggle_tie(swimmer.animal)) }
  }

  race.hand_in()
}

// Watches a heat to its end, picks this winner and hands it in.
pub fn swim_heat(take race: Race, winner: Animal) -> Race {
  race.start()
  while race.stage == :swimming { race.refresh(16_667) }
  race.change_call(:pick_winner(winner))
  race.hand_in()
  race
}

// An inquiry in which the first `heats` have been handed in, taking the duels in turn.
pub fn hold_inquiry(cue: Cue, seed: u64, pick: fn(Heat) -> Side, heats: Int = 36) -> Inquiry {
  var held = Inquiry(cue, seed)
  for index in 0..heats {
    heat = held.heat(index)
    picked = if pick(heat) == :suspect { heat.duel.suspect } else { heat.duel.rival }
    held.record(swim_heat(Race(6, [heat.pack()]), picked.animal))
  }

  held
}

// The pick of a judge who ends up with these six bars.
pub fn pick_for_bars(bars: [Int], duels: [Duel], heat: Heat) -> Side {
  lead = if heat.winner == :suspect { heat.duel.margin } else { -heat.duel.margin }
  backed = duels.filter(it => it.margin == heat.duel.margin)[..bars[(5 - lead) / 2]]
  if backed.has(heat.duel) { :suspect } else { :rival }
}
