import ./judges
import ./scorecard { Ruling }

// Some pairs of an ox, on frame 100, and a rat. The judge always gives it to the ox.
fn ox_called_first(count: Size, rat_finish: Int) -> List<Pair> {
  ox = Ruling { swimmer: Swimmer { animal: :ox, lane: 1, finish: 100 }, called: 1 }
  rat = Ruling {
    swimmer: Swimmer { animal: :rat, lane: 12, finish: rat_finish, lunge: 200 },
    called: 2,
  }

  pair = if rat_finish < 100 {
    Pair { earlier: rat, later: ox }
  } else {
    Pair { earlier: ox, later: rat }
  }

  List.filled(count, pair)
}

test "no number of mistakes names a bias until the other arrangement is tested too" {
  mistakes = ox_called_first(50, 99)
  expect Cue.size.verdict([]) == :untested
  expect Cue.size.verdict(mistakes) == :untested
  expect Cue.size.verdict(mistakes + ox_called_first(50, 100)) == :untested
  expect Cue.size.verdict(mistakes + ox_called_first(4, 101)) == :untested
  expect Cue.size.verdict(mistakes + ox_called_first(5, 101)) == :favors_more
}

test "a pair tests only the cues in which its animals differ" {
  pairs = ox_called_first(6, 99) + ox_called_first(7, 101)
  expect Cue.all.map(cue => cue.verdict(pairs))
    == [:favors_more, :untested, :favors_less, :untested]
  expect Cue.size.evidence(pairs)
    == Evidence { won: Score { right: 7, total: 7 }, lost: Score { right: 0, total: 6 } }
}

test "the lanes fall into three bands of four" {
  expect List.filled_by(12, i => centrality(i + 1)) == [0, 0, 1, 1, 2, 2, 2, 2, 1, 1, 0, 0]
}

test "a judge who's as wrong one way as the other has no bias" {
  right = each(0, 5, 10)
  evidence = Evidence {
    won: Score { right, total: 10 },
    lost: Score { right: right * 4, total: 40 },
  }

  expect evidence.verdict() == :unclear
}

fn biases_named(found: [(Cue, Verdict)]) -> Int {
  found.count(((_, verdict)) => verdict is :favors_more | :favors_less)
}

// The four verdicts that end each of 1,000 sessions.
fn hear_1000_sessions(noise: F64, head_start: fn(Swimmer) -> Int) -> List<List<(Cue, Verdict)>> {
  List.filled_by(1000, seed => {
    session = judges.play_session(seed, noise, head_start)
    Cue.all.map(cue => (cue, session.verdict(cue)))
  })
}

// README.md gives these figures, so change it if they change.
test "how many fair judges in 1,000 are told of a bias" {
  set_time_limit(120s)
  (noise, accused) = each((3.0, 34), (1000.0, 78))
  hearings = hear_1000_sessions(noise, _ => 0)
  expect hearings.count(hearing => biases_named(hearing) > 0) == accused

  // Taken a cue at a time, it's under 1 verdict in 20.
  found = hearings.flat_map(hearing => hearing)
  expect biases_named(found) < 200
  expect found.count(((_, verdict)) => verdict == :untested) == 0
}

test "a judge who's swayed by one cue is usually caught, and seldom blamed for another" {
  set_time_limit(120s)
  swayed_by = each(Cue.size, Cue.lane, Cue.leap, Cue.splash)
  hearings = hear_1000_sessions(3.0, swimmer => 5 * swayed_by.amount(swimmer))
  found = hearings.flat_map(hearing => hearing)
  expect found.count(it => it == (swayed_by, Verdict.favors_more)) >= 850
  expect found.count(((cue, verdict)) => cue != swayed_by and verdict != :unclear) < 150
}
