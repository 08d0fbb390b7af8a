// The rule that a bias can't rest on one animal, worked out afresh from the pairs. None of this
// runs.
import ../animals { Animal }
import ../bias { Cue, Direction, Verdict }
import ../scorecard { JudgedPack, Pair, Ruling, Scorecard, pairs_count_each_match }
import ../session { Session }
import ./leans { Fraction, is_less, lean_in, tally }

// A judge whose mistakes all involve one animal is told of no bias.
pub proof fn one_animals_mistakes_are_no_bias(judged: Session, cue: Cue, animal: Animal) {
  require every card in judged.scorecards {
    every pack in card.packs { is_right_except_for(animal, pack) }
  }

  claim judged.verdict(cue) is not :favors_more | :favors_less

  if judged.pairs() returns pairs {
    prove every card in judged.scorecards { has_every_mistake(animal, card.pairs()) } by {
      mistakes_in_race(animal, card)
    }

    no_bias_in_pairs(animal, pairs, cue)
  }
}

// Of any other two in the pack, each was called ahead just when it was ahead.
spec fn is_right_except_for(animal: Animal, pack: JudgedPack) -> Bool {
  every a in pack.rulings {
    every b in pack.rulings { not is_other_mistake(animal, a, b) }
  }
}

spec fn is_other_mistake(animal: Animal, a: Ruling, b: Ruling) -> Bool {
  a.swimmer.animal != animal
    and b.swimmer.animal != animal
    and (a.called < b.called) != (a.swimmer.finish < b.swimmer.finish)
}

spec fn has_every_mistake(animal: Animal, pairs: [Pair]) -> Bool {
  every pair in pairs { pair.is_right() or is_in(animal, pair) }
}

proof fn mistakes_in_race(animal: Animal, card: Scorecard) {
  require card.pairs() returns _
  require every pack in card.packs { is_right_except_for(animal, pack) }
  claim has_every_mistake(animal, card.pairs())

  prove every pack in card.packs { has_every_mistake(animal, pack.pairs()) } by {
    mistakes_in_pack(animal, pack)
  }
}

proof fn mistakes_in_pack(animal: Animal, pack: JudgedPack) {
  require pack.pairs() returns _
  require is_right_except_for(animal, pack)
  claim has_every_mistake(animal, pack.pairs())

  pairs_count_each_match(pack, (a, b) => is_other_mistake(animal, a, b))
}

proof fn no_bias_in_pairs(animal: Animal, pairs: [Pair], cue: Cue) {
  require has_every_mistake(animal, pairs)
  claim cue.find_bias(pairs) is not :favors_more | :favors_less

  // A bias needs some lean, and without that animal there's none.
  bias_has_a_lean(pairs, cue)
  others = pairs.filter(pair => not is_in(animal, pair))
  no_lean_without_mistakes(others, cue, :more)
  no_lean_without_mistakes(others, cue, :less)  // The same goes for the other direction.
  prove if lean_in(pairs, cue, :more).over > 0 { rests_on(animal, pairs, cue, :more) }
  prove if lean_in(pairs, cue, :less).over > 0 { rests_on(animal, pairs, cue, :less) }
}

pub proof fn no_lean_without_mistakes(pairs: [Pair], cue: Cue, toward: Direction) {
  require every pair in pairs { pair.is_right() }
  claim lean_in(pairs, cue, toward).over == 0
}

proof fn bias_has_a_lean(pairs: [Pair], cue: Cue) {
  claim if cue.evidence(pairs).test_against_chance() is :leans(toward) {
    lean_in(pairs, cue, toward).over > 0
  }

  evidence = cue.evidence(pairs)
  prove (evidence.won.total, evidence.won.wrong()) == tally(pairs, cue, :more)
  prove (evidence.lost.total, evidence.lost.wrong()) == tally(pairs, cue, :less)
}

// A lean is named unless it rests on an animal, and then the one that leaves the least is blamed.
pub spec fn keeps_two_thirds_rule(found: Verdict, pairs: [Pair], cue: Cue, way: Direction) -> Bool {
  if any animal: Animal { rests_on(animal, pairs, cue, way) } {
    found is :rests_on(blamed) and leaves_least(blamed, pairs, cue, way)
  } else {
    found == if way == :more { :favors_more } else { :favors_less }
  }
}

// Less than two thirds of the lean remains without this animal.
pub spec fn rests_on(animal: Animal, pairs: [Pair], cue: Cue, toward: Direction) -> Bool {
  (whole, left) = (lean_in(pairs, cue, toward), lean_left_by(animal, pairs, cue, toward))
  3 * left.over * whole.under < 2 * whole.over * left.under
}

// No animal's absence leaves less lean, and each that's earlier in the zodiac leaves more.
pub spec fn leaves_least(animal: Animal, pairs: [Pair], cue: Cue, toward: Direction) -> Bool {
  least = lean_left_by(animal, pairs, cue, toward)
  every other: Animal {
    left = lean_left_by(other, pairs, cue, toward)
    if Int(other) < Int(animal) { is_less(least, left) } else { not is_less(left, least) }
  }
}

// If the lean rests on any animal, it rests on the one that leaves the least.
pub proof fn least_lean_decides(
  least: Animal,
  other: Animal,
  pairs: [Pair],
  cue: Cue,
  toward: Direction,
) {
  require leaves_least(least, pairs, cue, toward)
  claim if rests_on(other, pairs, cue, toward) { rests_on(least, pairs, cue, toward) }
}

pub spec fn lean_left_by(absent: Animal, pairs: [Pair], cue: Cue, toward: Direction) -> Fraction {
  lean_in(pairs.filter(pair => not is_in(absent, pair)), cue, toward)
}

pub spec fn is_in(animal: Animal, pair: Pair) -> Bool {
  pair.earlier.swimmer.animal == animal or pair.later.swimmer.animal == animal
}
