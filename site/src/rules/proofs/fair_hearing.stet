// The judges whom an inquiry must never accuse. None of this runs.
import ../animals { Animal }
import ../bias { Cue }
import ../duel { Duel, Side, is_fair_draw, margins }
import ../finding { Finding, JudgedHeat, finding_of }
import ../inquiry { Inquiry }
import ../scorecard { Pair }
import ./leans { tally }
import ./one_animal { is_in, no_lean_without_mistakes, rests_on }

// Nobody is said to favor a side without five more mistakes for it than against it.
pub proof fn a_bias_takes_five_mistakes(found: Finding) {
  spec excess = mistakes_against(:rival, found.heats) - mistakes_against(:suspect, found.heats)
  claim if found.verdict() == :favors_more { excess >= 5 }
  claim if found.verdict() == :favors_less { excess <= -5 }

  count_picks(found.heats)
}

// Nor if their mistakes all involve one animal.
pub proof fn one_animals_heats_are_no_bias(found: Finding, animal: Animal) {
  require every heat in found.heats { heat.pick == heat.winner or heat.duel.has(animal) }
  claim found.verdict() is not :favors_more | :favors_less

  if found.pairs() returns pairs {
    count_picks(found.heats)
    tally_heats(found.heats, pairs, found.cue)
    others = pairs.filter(pair => not is_in(animal, pair))
    no_lean_without_mistakes(others, found.cue, :more)
    no_lean_without_mistakes(others, found.cue, :less)
    prove if found.suspect_picks() > 18 { rests_on(animal, pairs, found.cue, :more) }
    prove if found.suspect_picks() < 18 { rests_on(animal, pairs, found.cue, :less) }
  }
}

// Nor if they always pick the upper lane.
pub proof fn the_upper_lane_is_no_bias(held: Inquiry, found: Finding) {
  require finding_of(held) == found
  require every heat in found.heats { heat.pick == heat.duel.upper() }
  claim found.verdict() == :unclear

  count_both_heats(found.heats, held.duels)
  three_above_at_each_margin(held.cue, held.duels)
}

spec fn mistakes_against(side: Side, heats: [JudgedHeat]) -> Int {
  heats.count(heat => heat.winner == side and heat.pick != side)
}

spec fn wins(side: Side, heats: [JudgedHeat]) -> Int { heats.count(heat => heat.winner == side) }

proof fn count_picks(heats: [JudgedHeat]) {
  claim heats.count(heat => heat.pick == :suspect)
    == wins(:suspect, heats) + mistakes_against(:rival, heats) - mistakes_against(:suspect, heats)

  if heats.size > 0 { count_picks(heats[1..]) }
}

proof fn tally_heats(heats: [JudgedHeat], pairs: [Pair], cue: Cue) {
  require every heat in heats { heat.duel.tests_only(cue) }
  require pairs == heats.map(heat => heat.pair())
  claim tally(pairs, cue, :more) == (wins(:suspect, heats), mistakes_against(:suspect, heats))
  claim tally(pairs, cue, :less) == (wins(:rival, heats), mistakes_against(:rival, heats))

  if heats.size > 0 { tally_heats(heats[1..], pairs[1..], cue) }
}

spec fn suspects_above(margin: Int, duels: [Duel]) -> Int {
  duels.count(it => it.margin == margin and it.upper() == :suspect)
}

proof fn three_above_at_each_margin(cue: Cue, duels: [Duel]) {
  require is_fair_draw(cue, duels)
  claim suspects_above(1, duels) == 3 and suspects_above(3, duels) == 3
  claim suspects_above(5, duels) == 3
}

proof fn count_both_heats(heats: [JudgedHeat], duels: [Duel]) {
  require heats.size == 2 * duels.size
  require every i, drawn in duels {
    heats[2 * i].pick == drawn.upper() and heats[2 * i + 1].pick == drawn.upper()
  }

  claim heats.count(heat => heat.pick == :suspect)
    == 2 * (suspects_above(1, duels) + suspects_above(3, duels) + suspects_above(5, duels))

  if duels.size > 0 {
    count_both_heats(heats[..heats.size - 2], duels[..duels.size - 1])
  }
}
