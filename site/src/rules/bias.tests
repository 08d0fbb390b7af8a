import ./judges
import ./scorecard { Ruling }

const big_animals: List<Animal> = [:ox, :tiger, :dragon, :horse]
const small_animals: List<Animal> = [:rat, :rabbit, :snake, :rooster]

// Some pairs of a big animal, on frame 100, and a small one that leaps. The animals take turns, and
// the judge always gives it to the big one.
fn big_called_first(count: Size, small_finish: Int) -> List<Pair> {
  List.filled_by(count, i => {
    big = Ruling {
      swimmer: Swimmer { animal: big_animals[i % 4], lane: 1, finish: 100 },
      called: 1,
    }

    small = Ruling {
      swimmer: Swimmer { animal: small_animals[i % 4], lane: 12, finish: small_finish, lunge: 200 },
      called: 2,
    }

    if small_finish < 100 {
      Pair { earlier: small, later: big }
    } else {
      Pair { earlier: big, later: small }
    }
  })
}

test "no number of mistakes names a bias until the other arrangement is tested too" {
  mistakes = big_called_first(50, 99)
  expect Cue.size.find_bias([]) == :untested
  expect Cue.size.find_bias(mistakes) == :untested
  expect Cue.size.find_bias(mistakes + big_called_first(50, 100)) == :untested
  expect Cue.size.find_bias(mistakes + big_called_first(4, 101)) == :untested
  expect Cue.size.find_bias(mistakes + big_called_first(5, 101)) == :favors_more
}

test "a pair tests only the cues in which its animals differ" {
  pairs = big_called_first(6, 99) + big_called_first(7, 101)
  expect Cue.all.map(cue => cue.find_bias(pairs))
    == [:favors_more, :untested, :favors_less, :untested]
  expect Cue.size.evidence(pairs)
    == Evidence { won: Score { right: 7, total: 7 }, lost: Score { right: 0, total: 6 } }
}

test "the lanes fall into three bands of four" {
  expect List.filled_by(12, i => centrality(i + 1)) == [0, 0, 1, 1, 2, 2, 2, 2, 1, 1, 0, 0]
}

test "a judge who's as wrong one way as the other has no bias" {
  right = each(0, 5, 10)
  evidence = Evidence {
    won: Score { right, total: 10 },
    lost: Score { right: right * 4, total: 40 },
  }

  expect evidence.test_against_chance() == :within_chance
}

// Some pairs with the same winner and loser, of which the judge called some right and some wrong.
fn beat(winner: Animal, loser: Animal, right: Size = 0, wrong: Size = 0) -> List<Pair> {
  List.filled_by(right + wrong, i => Pair {
    earlier: Ruling { swimmer: Swimmer { animal: winner, lane: 1, finish: 100 }, called: 2 },
    later: Ruling {
      swimmer: Swimmer { animal: loser, lane: 2, finish: 101 },
      called: if i < right { 3 } else { 1 },
    },
  })
}

test "an animal that's in every pair of one arrangement leaves no lean, though it's in no mistake" {
  mistakes = beat(:rat, :ox, wrong: 5) + beat(:snake, :tiger, wrong: 5)
  pigs_wins = beat(:pig, :rat, right: 5) + beat(:pig, :snake, right: 5)
  expect Cue.size.find_bias(mistakes + pigs_wins) == :rests_on(:pig)
  expect Cue.size.find_bias(mistakes + pigs_wins + beat(:horse, :goat, right: 1)) == :favors_more
}

test "of two animals that leave the same lean, the first in the zodiac is named" {
  fair = beat(:ox, :rat, right: 15) + beat(:tiger, :goat, right: 15) + beat(:rat, :ox, right: 5)
  expect Cue.size.find_bias(fair + beat(:pig, :horse, wrong: 10)) == :rests_on(:horse)
  expect Cue.size.find_bias(fair + beat(:snake, :horse, wrong: 10)) == :rests_on(:snake)
}

test "a lean that turns the other way is less than none" {
  // Without the ox, the bigger one never won. Without the dog, the judge leans to small animals.
  pairs = beat(:ox, :rat, right: 20, wrong: 2)
    + beat(:ox, :goat, right: 20)
    + beat(:dog, :tiger, wrong: 10)
    + beat(:dog, :horse, wrong: 10)
    + beat(:rat, :pig, right: 2)
  expect Cue.size.find_bias(pairs) == :rests_on(:dog)
}

// A slow model of a lean, in floating point. `sign` is 1 for more of the cue, and -1 for less.
fn model_lean(pairs: [Pair], cue: Cue, sign: Int, absent: Animal?) -> F64 {
  var when_won = List<F64>(), when_lost = List<F64>()
  for pair in pairs {
    (winner, loser) = (pair.earlier.swimmer, pair.later.swimmer)
    if winner.finish == loser.finish or absent == winner.animal or absent == loser.animal {
      continue
    }

    mistake = if pair.earlier.called < pair.later.called { 0.0 } else { 1.0 }
    if sign * cue.amount(winner) > sign * cue.amount(loser) { when_won.push(mistake) }
    if sign * cue.amount(winner) < sign * cue.amount(loser) { when_lost.push(mistake) }
  }

  if when_won.is_empty() or when_lost.is_empty() { return 0.0 }
  when_lost.sum() / F64(when_lost.size) - when_won.sum() / F64(when_won.size)
}

fn model_verdict(pairs: [Pair], cue: Cue) -> Verdict {
  found: Verdict = match cue.evidence(pairs).test_against_chance() {
    :too_few_pairs => return :untested
    :within_chance => return :unclear
    :leans(:more) => :favors_more
    :leans(:less) => :favors_less
  }

  // Leans that differ at all, over a session's 102 pairs, differ by more than this.
  rounding = 1e-12
  sign = if found == :favors_more { 1 } else { -1 }
  var verdict = found, least = model_lean(pairs, cue, sign, none) * 2.0 / 3.0
  for animal in Animal.all {
    left = model_lean(pairs, cue, sign, animal)
    if left < least - rounding { (verdict, least) = (:rests_on(animal), left) }
  }

  verdict
}

test "a judge with a mild taste and a favorite gets the verdicts of a slow model" {
  set_time_limit(120s)
  var seen = Set<(Cue, Verdict)>()
  for seed in 0..720 {
    (swayed_by, sway, backed) = (Cue.all[seed / 12 % 4], 2 * (seed % 5) - 4, Animal.all[seed % 12])
    session = judges.play_session(seed, 2.0, swimmer => {
      sway * swayed_by.amount(swimmer) + if swimmer.animal == backed { 30 } else { 0 }
    })

    for cue in Cue.all {
      expect session.verdict(cue) == model_verdict(session.pairs(), cue)
      seen.add((cue, session.verdict(cue)))
    }
  }

  // Between them, the sessions have every bias, and a lean that rests on each animal.
  expect Cue.all.all(cue => seen.has((cue, :favors_more)) and seen.has((cue, :favors_less)))
  expect Animal.all.all(animal => Cue.all.any(cue => seen.has((cue, :rests_on(animal)))))
}

fn biases_named(found: [(Cue, Verdict)]) -> Int {
  found.count(((_, verdict)) => verdict is :favors_more | :favors_less)
}

// The four verdicts that end each of 1,000 sessions.
fn hear_1000_sessions(noise: F64, head_start: fn(Swimmer) -> Int) -> List<List<(Cue, Verdict)>> {
  List.filled_by(1000, seed => {
    session = judges.play_session(seed, noise, head_start)
    Cue.all.map(cue => (cue, session.verdict(cue)))
  })
}

// README.md gives these figures, so change it if they change.
test "how many fair judges in 1,000 are told of a bias" {
  set_time_limit(120s)
  (noise, accused) = each((3.0, 33), (1000.0, 75))
  hearings = hear_1000_sessions(noise, _ => 0)
  expect hearings.count(hearing => biases_named(hearing) > 0) == accused

  // Taken a cue at a time, it's under 1 verdict in 20.
  found = hearings.flat_map(hearing => hearing)
  expect biases_named(found) < 200
  expect found.count(((_, verdict)) => verdict == :untested) == 0
}

test "how many Rat backers in 1,000, with an eye that's good to 3 frames, are told of a bias" {
  set_time_limit(120s)
  hearings = hear_1000_sessions(3.0, swimmer => if swimmer.animal == :rat { 1000 } else { 0 })
  expect hearings.count(hearing => biases_named(hearing) > 0) == 57
}

test "backing one animal, with no other mistake, is never a bias" (seed: Int, backed: Animal) {
  session =
    judges.play_session(seed, 0.0, swimmer => if swimmer.animal == backed { 1000 } else { 0 })
  expect Cue.all.all(cue => session.verdict(cue) is :unclear | :rests_on(_))
}

test "a judge who's swayed by one cue is usually caught, and seldom blamed for another" {
  set_time_limit(120s)
  (swayed_by, caught) = each((Cue.size, 998), (Cue.lane, 995), (Cue.leap, 902), (Cue.splash, 846))
  hearings = hear_1000_sessions(3.0, swimmer => 5 * swayed_by.amount(swimmer))
  found = hearings.flat_map(hearing => hearing)
  expect found.count(it => it == (swayed_by, Verdict.favors_more)) == caught and caught >= 800
  expect found.count(((cue, verdict)) => cue != swayed_by and verdict != :unclear) < 150
}
