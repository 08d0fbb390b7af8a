// The races that count. The score, the next round and the biases all come from this alone.
import json { Json }
import ./lineup { Round, rounds }
import ./race { Race }
import ./scorecard { Pair, Scorecard }

pub type Session { pub readonly scorecards: List<Scorecard> = [] }
pub Session is Json

pub fn Session.new() -> Session { Session {} }

// Returns none once the session is over.
pub fn Session.next_round(self) -> read Round? { rounds.get(@scorecards.size) }

pub fn Session.record(edit self, race: Race) {
  // A spoiled race costs nothing, and leaves the same round to be run again.
  claim if race.stage != :finished { identical(self, old self) }
  claim if race.stage == :finished { @scorecards.size == old @scorecards.size + 1 }

  if race.stage == :finished { @scorecards.push(Scorecard(race.packs, race.calls)) }
}

pub fn Session.pairs(self) -> List<Pair> { @scorecards.flat_map(card => card.pairs()) }
