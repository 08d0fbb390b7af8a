// The rule about both arrangements, counted straight from a session's races, so that it holds
// however the pairs are listed. None of this runs.
import ../bias { Cue }
import ../scorecard { JudgedPack, Pair, Scorecard, pairs_count_each_match }
import ../session { Session }
import ../swimmer { Swimmer }
import ./leans { has_more, is_decided }
import ./pairing { matches }

pub proof fn verdict_needs_both_arrangements(judged: Session, cue: Cue) {
  claim if judged.pairs() returns _ {
    wins = wins_in_races(judged.scorecards, (winner, loser) => has_more(cue, winner, loser))
    losses = wins_in_races(judged.scorecards, (winner, loser) => has_more(cue, loser, winner))
    (judged.verdict(cue) != :untested) == (wins >= 5 and losses >= 5)
  }

  if judged.pairs() returns pairs {
    verdict_from_pairs(pairs, cue)
    count_races(judged.scorecards, (winner, loser) => has_more(cue, winner, loser))
    count_races(judged.scorecards, (winner, loser) => has_more(cue, loser, winner))
  }
}

// How often an animal beat another of its pack, with the winner and the loser arranged in this way.
spec fn wins_in_races(cards: [Scorecard], is_arranged: fn(Swimmer, Swimmer) -> Bool) -> Int {
  cards.sum(card => card.packs.sum(pack => wins_in_pack(pack, is_arranged)))
}

spec fn wins_in_pack(pack: JudgedPack, is_arranged: fn(Swimmer, Swimmer) -> Bool) -> Int {
  matches(pack.rulings, pack.rulings, (a, b) => {
    a.swimmer.finish < b.swimmer.finish and is_arranged(a.swimmer, b.swimmer)
  })
}

spec fn wins_in_pairs(pairs: [Pair], is_arranged: fn(Swimmer, Swimmer) -> Bool) -> Int {
  pairs.count(pair => is_decided(pair) and is_arranged(pair.earlier.swimmer, pair.later.swimmer))
}

proof fn verdict_from_pairs(pairs: [Pair], cue: Cue) {
  spec wins = wins_in_pairs(pairs, (winner, loser) => has_more(cue, winner, loser))
  spec losses = wins_in_pairs(pairs, (winner, loser) => has_more(cue, loser, winner))
  claim (cue.find_bias(pairs) != :untested) == (wins >= 5 and losses >= 5)
}

proof fn count_races(cards: [Scorecard], is_arranged: fn(Swimmer, Swimmer) -> Bool) {
  require every card in cards { card.pairs() returns _ }
  claim wins_in_pairs(cards.flat_map(card => card.pairs()), is_arranged)
    == wins_in_races(cards, is_arranged)

  if cards.size > 0 {
    count_packs(cards[0].packs, is_arranged)
    count_races(cards[1..], is_arranged)
  }
}

proof fn count_packs(packs: [JudgedPack], is_arranged: fn(Swimmer, Swimmer) -> Bool) {
  require every pack in packs { pack.pairs() returns _ }
  claim wins_in_pairs(packs.flat_map(pack => pack.pairs()), is_arranged)
    == packs.sum(pack => wins_in_pack(pack, is_arranged))

  if packs.size > 0 {
    count_pack(packs[0], is_arranged)
    count_packs(packs[1..], is_arranged)
  }
}

proof fn count_pack(pack: JudgedPack, is_arranged: fn(Swimmer, Swimmer) -> Bool) {
  require pack.pairs() returns _
  claim wins_in_pairs(pack.pairs(), is_arranged) == wins_in_pack(pack, is_arranged)

  pairs_count_each_match(pack, (a, b) => {
    a.swimmer.finish < b.swimmer.finish and is_arranged(a.swimmer, b.swimmer)
  })
}
