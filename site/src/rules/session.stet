// The races that count. The score, the next round and the biases all come from this alone.
import json { Json }
import ./lineup { Round, rounds }
import ./race { Race }
import ./scorecard { Pair, Scorecard, is_record_of }

pub type Session { pub readonly scorecards: List<Scorecard> = [] }
  // Earlier races stay as they were.
  claim every method {
    every i, card in old @scorecards { @scorecards.get(i) == card }
  }

pub Session is Json

pub fn Session.new() -> Session { Session {} }

// Returns none once the session is over.
pub fn Session.next_round(self) -> read Round? { rounds.get(@scorecards.size) }

pub fn Session.record(edit self, race: Race) {
  // A spoiled race costs nothing, and leaves the same round to be run again.
  claim if race.stage != :finished { identical(self, old self) }
  claim if race.stage == :finished { @scorecards.size == old @scorecards.size + 1 }
  claim if race.stage == :finished {
    is_record_of(@scorecards[old @scorecards.size], race.packs, race.calls)
  }

  if race.stage == :finished { @scorecards.push(Scorecard(race.packs, race.calls)) }
}

pub fn Session.pairs(self) -> List<Pair> { @scorecards.flat_map(card => card.pairs()) }
