import random
import ./lineup { draw_race, rounds }

test "the film holds every animal of a pack, from nose to tail" (seed: Int) {
  var rng = random.new(seed)
  for round in rounds {
    for pack in draw_race(round, edit rng) {
      film = Film(pack)
      expect film.first < pack.first_touch()
      expect pack.swimmers.all(swimmer => swimmer.distance_to_line(film.last()) < -11_000)
    }
  }
}
