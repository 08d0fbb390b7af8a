import ./judges
import ./scorecard { Ruling }

// Some pairs of an ox, on frame 100, and a rat. The judge always gives it to the ox.
fn ox_called_first(count: Size, rat_finish: Int) -> List<Pair> {
  ox = Ruling { swimmer: Swimmer { animal: :ox, lane: 1, finish: 100 }, called: 1 }
  rat = Ruling {
    swimmer: Swimmer { animal: :rat, lane: 12, finish: rat_finish, lunge: 200 },
    called: 2,
  }

  pair = if rat_finish < 100 {
    Pair { earlier: rat, later: ox }
  } else {
    Pair { earlier: ox, later: rat }
  }

  List.filled(count, pair)
}

test "no number of mistakes names a bias until the other arrangement is tested too" {
  mistakes = ox_called_first(50, 99)
  expect Cue.size.verdict([]) == :untested
  expect Cue.size.verdict(mistakes) == :untested
  expect Cue.size.verdict(mistakes + ox_called_first(50, 100)) == :untested
  expect Cue.size.verdict(mistakes + ox_called_first(4, 101)) == :untested
  expect Cue.size.verdict(mistakes + ox_called_first(5, 101)) == :favors_more
}

test "a pair tests only the cues in which its animals differ" {
  pairs = ox_called_first(6, 99) + ox_called_first(7, 101)
  expect Cue.all.map(cue => cue.verdict(pairs))
    == [:favors_more, :untested, :favors_less, :untested]
  expect Cue.size.evidence(pairs)
    == Evidence { won: Score { right: 7, total: 7 }, lost: Score { right: 0, total: 6 } }
}

test "the lanes fall into three bands of four" {
  expect List.filled_by(12, i => centrality(i + 1)) == [0, 0, 1, 1, 2, 2, 2, 2, 1, 1, 0, 0]
}

test "a judge who's as wrong one way as the other has no bias" {
  right = each(0, 5, 10)
  evidence = Evidence {
    won: Score { right, total: 10 },
    lost: Score { right: right * 4, total: 40 },
  }

  expect evidence.verdict() == :unclear
}

// Each of 1,000 simulated sessions gives a verdict on each cue.
fn verdicts(noise: F64, head_start: fn(Swimmer) -> Int) -> List<(Cue, Verdict)> {
  var found = List<(Cue, Verdict)>()
  for seed in 0..1000 {
    pairs = judges.play_session(seed, noise, head_start).pairs()
    for cue in Cue.all { found.push((cue, cue.verdict(pairs))) }
  }

  found
}

test "a fair judge is wrongly accused in under 1 verdict in 20, even one who guesses" {
  set_time_limit(120s)
  found = verdicts(each(3.0, 1000.0), _ => 0)
  expect found.count(((_, verdict)) => verdict is :favors_more | :favors_less) < 200
  expect found.count(((_, verdict)) => verdict == :untested) == 0
}

test "a judge who's swayed by one cue is usually caught, and seldom blamed for another" {
  set_time_limit(120s)
  swayed_by = each(Cue.size, Cue.lane, Cue.leap, Cue.splash)
  found = verdicts(3.0, swimmer => 5 * swayed_by.amount(swimmer))
  expect found.count(it => it == (swayed_by, Verdict.favors_more)) >= 850
  expect found.count(((cue, verdict)) => cue != swayed_by and verdict != :unclear) < 150
}
