// A judge's lean, worked out afresh from the pairs for the claims to use. None of this runs.
import ../bias { Cue, Direction }
import ../scorecard { Pair }
import ../swimmer { Swimmer }

// The two arrangements: the winner had more of the cue, or less. A dead heat is neither.
pub spec fn is_won_with(amount: Direction, cue: Cue, pair: Pair) -> Bool {
  (winner, loser) = (pair.earlier.swimmer, pair.later.swimmer)
  is_decided(pair)
    and if amount == :more { has_more(cue, winner, loser) } else { has_more(cue, loser, winner) }
}

pub spec fn is_decided(pair: Pair) -> Bool {
  pair.earlier.swimmer.finish < pair.later.swimmer.finish
}

pub spec fn has_more(cue: Cue, a: Swimmer, b: Swimmer) -> Bool { cue.amount(a) > cue.amount(b) }

// How many pairs were won by the animal with more of the cue, or less, and how many were mistaken.
pub spec fn tally(pairs: [Pair], cue: Cue, winner_has: Direction) -> (Int, Int) {
  won = pairs.filter(pair => is_won_with(winner_has, cue, pair))
  (won.size, won.count(pair => not pair.is_right()))
}

// The share that was called wrong when the favored kind lost, less the share when it won.
pub spec fn lean_in(pairs: [Pair], cue: Cue, toward: Direction) -> Fraction {
  claim result.under > 0

  (won, wrong_when_won) = tally(pairs, cue, toward)
  (lost, wrong_when_lost) = tally(pairs, cue, if toward == :more { :less } else { :more })
  if won == 0 or lost == 0 { return Fraction { over: 0, under: 1 } }
  Fraction { over: wrong_when_lost * won - wrong_when_won * lost, under: won * lost }
}

pub spec data Fraction { over: Int, under: Int }

pub spec fn is_less(a: Fraction, b: Fraction) -> Bool { a.over * b.under < b.over * a.under }
