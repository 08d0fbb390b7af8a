import ./swimmer { resting_distance }

type RoundIndex = Int where 0 <= it < 6

fn race_of(round: Int, seed: Int) -> List<Pack> {
  var rng = random.new(seed)
  draw_race(rounds[round], edit rng)
}

test "each race is closer than the last, down to one frame" {
  for i in 1..rounds.size { expect rounds[i].gap < rounds[i - 1].gap }
  expect rounds.last()?.gap == 1
}

test "every animal swims once, in a lane of its own" (round: RoundIndex, seed: Int) {
  field = race_of(round, seed).flat_map(pack => pack.swimmers)
  expect field.map(swimmer => Int(swimmer.animal)).sorted() == List.filled_by(12, i => i)
  expect field.map(swimmer => swimmer.lane - 1).sorted() == List.filled_by(12, i => i)
}

test "a pack's noses are the round's gap apart, or tied" (round: RoundIndex, seed: Int) {
  for pack in race_of(round, seed) {
    expect pack.swimmers == pack.swimmers.sorted_by(swimmer => swimmer.lane)
    finishes = pack.swimmers.map(swimmer => swimmer.finish).sorted()
    expect finishes.size == rounds[round].pack_size
    for i in 1..finishes.size {
      gap = finishes[i] - finishes[i - 1]
      expect gap == rounds[round].gap or (gap == 0 and rounds[round].has_ties)
    }
  }
}

test "a pack is level on the bank before the next one sprints" (round: RoundIndex, seed: Int) {
  packs = race_of(round, seed)
  for i, pack in packs {
    for swimmer in pack.swimmers {
      expect swimmer.distance_to_line(pack.ashore()) == -resting_distance
      expect i == 0 or swimmer.sprint_from > packs[i - 1].ashore()
    }
  }
}

test "the rat keeps its seat on the ox until it leaps" (round: RoundIndex, seed: Int) {
  leaders = race_of(round, seed)[0].swimmers
  rat = leaders.first_where(swimmer => swimmer.animal == :rat) else panic("no rat")
  ox = leaders.first_where(swimmer => swimmer.animal == :ox) else panic("no ox")
  expect rat.leaps() and not ox.leaps()
  expect (rat.lane - ox.lane).abs() == 1
  for frame in 0..=rat.finish - takeoff_frames {
    expect (rat.distance_to_line(frame) - ox.distance_to_line(frame) - rat_seat).abs() < 20
  }
}

// The share of pairs that the swimmer with the higher `score` wins, over 600 races.
fn percent_won(score: fn(Swimmer) -> Int) -> Int {
  var won = 0, lost = 0
  for seed in 0..600 {
    for pack in race_of(seed % 6, seed) {
      for a in pack.swimmers {
        won += pack.swimmers.count(b => score(a) > score(b) and a.finish < b.finish)
        lost += pack.swimmers.count(b => score(a) > score(b) and a.finish > b.finish)
      }
    }
  }

  100 * won / (won + lost)
}

test "no size, lane, leap or splash makes an animal likelier to win" {
  expect 47 <= percent_won(swimmer => Int(swimmer.animal.build)) <= 52
  expect 47 <= percent_won(swimmer => (2 * swimmer.lane - 13).abs()) <= 52
  expect 47 <= percent_won(swimmer => Int(swimmer.leaps())) <= 52
  expect 47 <= percent_won(swimmer => Int(swimmer.splashes)) <= 52
}
