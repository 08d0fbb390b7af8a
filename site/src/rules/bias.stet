// Looks for what a judge's mistakes have in common.
//
// Take size. A pair tests it in one of two arrangements: the bigger animal won, or it lost. Errors
// in only the second could be a taste for big animals or just a poor eye, and the only way to tell
// is to compare them with the first.
import ./animals { Animal }
import ./proofs/leans { Fraction, is_less, is_won_with, lean_in, tally }
import ./proofs/one_animal {
  keeps_two_thirds_rule, lean_left_by, least_lean_decides, leaves_least, rests_on,
}
import ./scorecard { Pair, Score, score_of }
import ./swimmer { Swimmer }

// Each arrangement has to be tested this often before anything is said.
pub const fewest_tests = 5

// The two error rates have to be this many standard errors apart. That's stricter than the usual 2,
// since four cues are tried at once.
const least_deviation = 2.25

// The pairs of a pack aren't independent, since each animal is in several. In a pack of n, that
// multiplies the variance by (n + 1) / 3, and this is the average over a session's pairs.
const variance_inflation = 1.75

pub type Cue = size | lane | leap | splash

pub table centrality(lane: Int) -> Int {
  5..=8  => 2
  3..=10 => 1
  else   => 0
}

// How much of the cue a swimmer has. Only comparisons of this mean anything.
pub fn Cue.amount(self, swimmer: Swimmer) -> Int {
  // Lanes 5 to 8 are the most central, and 1, 2, 11 and 12 the least.
  claim if self == :lane { result == min(swimmer.lane - 1, 12 - swimmer.lane) / 2 }

  match self {
    :size => Int(swimmer.animal.build)
    :lane => centrality(swimmer.lane)
    :leap => Int(swimmer.leaps())
    :splash => Int(swimmer.splashes)
  }
}

// How the judge did when the animal with more of the cue won, and when it lost.
pub data Evidence { won: Score, lost: Score }

// A dead heat is neither arrangement, so it's left out.
pub fn Cue.evidence(self, pairs: [Pair]) -> Evidence {
  claim result.won == score_of(pairs.filter(pair => is_won_with(:more, self, pair)))
  claim result.lost == score_of(pairs.filter(pair => is_won_with(:less, self, pair)))

  Evidence {
    won: score_of(pairs.filter(pair => pair.margin() > 0 and @winners_excess(pair) > 0)),
    lost: score_of(pairs.filter(pair => pair.margin() > 0 and @winners_excess(pair) < 0)),
  }
}

// How much more of the cue the earlier animal has than the later one.
pub fn Cue.winners_excess(self, pair: Pair) -> Int {
  @amount(pair.earlier.swimmer) - @amount(pair.later.swimmer)
}

// A verdict is pending if it has enough pairs, but there are races still to come. It rests on an
// animal if the lean is beyond chance, but too little of it is left without that animal's pairs.
pub type Verdict = untested | pending | unclear | rests_on(Animal) | favors_more | favors_less

// This takes the pairs to be all that there will be. The page asks `Session.verdict`, which waits.
pub fn Cue.find_bias(self, pairs: [Pair]) -> Verdict {
  // A bias is named only after both arrangements have been tested.
  spec wins = pairs.count(pair => is_won_with(:more, self, pair))
  spec losses = pairs.count(pair => is_won_with(:less, self, pair))
  claim (result != :untested) == (wins >= 5 and losses >= 5)

  // Nobody is said to favor a kind unless they were wrong more often when it lost than when it won.
  claim if result == :favors_more { lean_in(pairs, self, :more).over > 0 }
  claim if result == :favors_less { lean_in(pairs, self, :less).over > 0 }

  // A lean is named just when it's beyond chance, and rests on no one animal.
  claim match @evidence(pairs).test_against_chance() {
    :too_few_pairs => result == :untested
    :within_chance => result == :unclear
    :leans(toward) => keeps_two_thirds_rule(result, pairs, self, toward)
  }

  match @evidence(pairs).test_against_chance() {
    :too_few_pairs => :untested
    :within_chance => :unclear
    :leans(toward) => @apply_two_thirds_rule(pairs, toward)
  }
}

// This is for a lean that's beyond chance. Two thirds of it have to remain, whichever animal is
// left out.
pub fn Cue.apply_two_thirds_rule(self, pairs: [Pair], toward: Direction) -> Verdict {
  claim keeps_two_thirds_rule(result, pairs, self, toward)

  // It's enough to try the animal that leaves the least.
  (animal, left) = @least_lean(pairs, toward)
  prove every other: Animal {
    if rests_on(other, pairs, self, toward) { rests_on(animal, pairs, self, toward) }
  } by {
    least_lean_decides(animal, other, pairs, self, toward)
  }

  if left.times(3).is_under(@lean(pairs, toward).times(2)) { return :rests_on(animal) }
  if toward == :more { :favors_more } else { :favors_less }
}

// The animal whose absence leaves the least lean, and that lean.
fn Cue.least_lean(self, pairs: [Pair], toward: Direction) -> (Animal, Lean) {
  claim leaves_least(result.0, pairs, self, toward)
  claim fraction(result.1) == lean_left_by(result.0, pairs, self, toward)

  leans = Animal.all.map(animal => @lean_without(animal, pairs, toward))
  least = find_least(leans)
  (Animal.all[least], leans[least])
}

fn Cue.lean_without(self, animal: Animal, pairs: [Pair], toward: Direction) -> Lean {
  claim fraction(result) == lean_left_by(animal, pairs, self, toward)

  @lean(pairs.filter(pair => not pair.involves(animal)), toward)
}

fn Cue.lean(self, pairs: [Pair], toward: Direction) -> Lean {
  claim fraction(result) == lean_in(pairs, self, toward)

  evidence = @evidence(pairs)
  prove (evidence.won.total, evidence.won.wrong()) == tally(pairs, self, :more)
  prove (evidence.lost.total, evidence.lost.wrong()) == tally(pairs, self, :less)
  evidence.lean(toward)
}

// What the two error rates show, whichever animals they come from.
pub type Reading = too_few_pairs | within_chance | leans(Direction)

pub fn Evidence.test_against_chance(self) -> Reading {
  if min(@won.total, @lost.total) < fewest_tests { return :too_few_pairs }
  if not @is_beyond_chance() { return :within_chance }

  lean = @lean(:more).numerator
  if lean > 0 { :leans(:more) } else if lean < 0 { :leans(:less) } else { :within_chance }
}

// This is the two-proportion z-test.
fn Evidence.is_beyond_chance(self) -> Bool {
  (won, lost) = (F64(@won.total), F64(@lost.total))
  overall = F64(@won.right + @lost.right) / (won + lost)
  variance = variance_inflation * overall * (1.0 - overall) * (1.0 / won + 1.0 / lost)
  (F64(@won.right) / won - F64(@lost.right) / lost).abs() > least_deviation * variance.sqrt()
}

// A judge may lean toward the animals with more of a cue, or toward those with less.
pub type Direction = more | less

// This is a fraction, so that no rounding decides a lean of exactly two thirds, or two equal leans.
data Lean { numerator: Int, denominator: Int } where denominator > 0

// The share of pairs that were called wrong when that kind lost, less the share when it won.
fn Evidence.lean(self, toward: Direction) -> Lean {
  if @won.total == 0 or @lost.total == 0 { return Lean { numerator: 0, denominator: 1 } }
  excess = @lost.wrong() * @won.total - @won.wrong() * @lost.total
  Lean {
    numerator: if toward == :more { excess } else { -excess },
    denominator: @won.total * @lost.total,
  }
}

fn Lean.times(self, factor: Int) -> Lean { Lean { ..self, numerator: factor * @numerator } }

fn Lean.is_under(self, other: Lean) -> Bool {
  @numerator * other.denominator < other.numerator * @denominator
}

// Of equals, this finds the first.
fn find_least(leans: [Lean]) -> Int {
  require leans.size > 0
  claim 0 <= result < leans.size
  claim every i in 0..leans.size { not is_less(fraction(leans[i]), fraction(leans[result])) }
  claim every i in 0..result { is_less(fraction(leans[result]), fraction(leans[i])) }

  var least = 0
  for at, lean in leans {
    if lean.is_under(leans[least]) { least = at }
  }

  least
}

spec fn fraction(lean: Lean) -> Fraction {
  Fraction { over: lean.numerator, under: lean.denominator }
}
