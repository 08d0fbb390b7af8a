import ./duel { is_fair_draw }
import ./film { Film }
import ./swimmer { resting_distance }

const sizes: List<List<Animal>> = [
  [:ox, :tiger, :dragon, :horse],
  [:goat, :monkey, :dog, :pig],
  [:rat, :rabbit, :snake, :rooster],
]

const lane_bands: List<List<Int>> = [[5, 6, 7, 8], [3, 4, 9, 10], [1, 2, 11, 12]]

fn duels_of(cue: Cue, seed: Int) -> List<Duel> {
  var rng = random.new(seed)
  draw_duels(cue, edit rng)
}

test "the two of a duel differ in the inquiry's cue, and in no other" (cue: Cue, seed: Int) {
  for Duel { suspect, rival, .. } in duels_of(cue, seed) {
    size = [suspect, rival].map(it => sizes.find_where(animals => animals.has(it.animal)))
    band = [suspect, rival].map(it => lane_bands.find_where(lanes => lanes.has(it.lane)))
    expect if cue == :size { size[0] == 0 and size[1] == 2 } else { size[0] == size[1] }
    expect if cue == :lane { band[0] == 0 and band[1] == 2 } else { band[0] == band[1] }
    expect if cue == :leap { 120 <= suspect.lunge <= 200 } else { suspect.lunge == 0 }
    expect suspect.splashes == (cue == :splash)
    expect rival.lunge == 0 and not rival.splashes
    expect suspect.animal != rival.animal and suspect.lane != rival.lane
  }
}

test "margins, upper lanes and animals are shared out evenly" (cue: Cue, seed: Int) {
  duels = duels_of(cue, seed)
  expect duels.size == 18 and is_fair_draw(cue, duels)
  for margin in [1, 3, 5] {
    expect duels.count(it => it.margin == margin) == 6
    expect duels.count(it => it.margin == margin and it.suspect.lane < it.rival.lane) == 3
  }

  field = duels.flat_map(it => [it.suspect.animal, it.rival.animal])
  expect Animal.all.all(animal => field.count(it => it == animal) <= 5)
}

test "each side wins a heat by the margin, and the bank doesn't show which" (cue: Cue, seed: Int) {
  for drawn in duels_of(cue, seed) {
    for (side, winner) in [(Side.suspect, drawn.suspect), (Side.rival, drawn.rival)] {
      pack = drawn.heat(side)
      expect pack.swimmers[0].lane < pack.swimmers[1].lane
      for it in pack.swimmers {
        expect it.finish == if it.animal == winner.animal { 96 } else { 96 + drawn.margin }
        expect it.distance_to_line(pack.ashore()) == -resting_distance
        expect it.distance_to_line(Film(pack).last()) < -11_000
      }
    }
  }
}

test "any animal may leap or swim, in any lane and at any margin, and neither side is faster" {
  duels = List.filled_by(300, seed => duels_of(:leap, seed)).flat_map(it => it)
  expect Set.of(duels.map(it => (it.suspect.animal, it.suspect.lane, it.margin))).size == 432
  expect Set.of(duels.map(it => (it.rival.animal, it.rival.lane, it.margin))).size == 432
  expect Set.of(duels.map(it => it.suspect.pace)).size == 81
  expect duels.sum(it => it.suspect.pace - it.rival.pace).abs() < duels.size
}

test "one cue's duels are no fair draw for another" (drawn_for: Cue, cue: Cue, seed: Int) {
  expect is_fair_draw(cue, duels_of(drawn_for, seed)) == (cue == drawn_for)
}
