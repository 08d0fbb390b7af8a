// Draws an inquiry's duels.
import random { Rng }
import ./animals { Animal, Build }
import ./bias { Cue, centrality }
import ./duel { Duel, Entrant, Side, duels_each_way, margins }
import ./lineup { draw_lunge, draw_pace }
import ./swimmer { lane_count }

pub fn draw_duels(cue: Cue, edit rng: Rng) -> List<Duel> {
  var matches = if cue == :size { big_against_small(edit rng) } else { like_against_like(edit rng) }
  rng.shuffle(edit matches)

  var duels = List<Duel>()
  for margin in margins {
    for upper in Side.all {
      for _ in 0..duels_each_way {
        duels.push(draw_duel(cue, matches[duels.size], margin, upper, edit rng))
      }
    }
  }

  duels
}

// Each big animal meets each small one, which makes 16. Two of each then have a fifth duel.
fn big_against_small(edit rng: Rng) -> List<(Animal, Animal)> {
  (big, small) = (shuffled(:big, edit rng), shuffled(:small, edit rng))
  rematches = [(big[0], small[0]), (big[1], small[1])]
  big.flat_map(suspect => small.map(rival => (suspect, rival))) + rematches
}

// Each animal meets the three others of its size, which makes 18. Either may be the suspect.
fn like_against_like(edit rng: Rng) -> List<(Animal, Animal)> {
  var matches = List<(Animal, Animal)>()
  for i, a in Animal.all {
    for b in Animal.all[i + 1..] {
      if a.build == b.build {
        matches.push(if rng.chance(0.5) { (a, b) } else { (b, a) })
      }
    }
  }

  matches
}

fn shuffled(build: Build, edit rng: Rng) -> List<Animal> {
  var animals = Animal.all.filter(animal => animal.build == build)
  rng.shuffle(edit animals)
  animals
}

fn draw_duel(cue: Cue, two: (Animal, Animal), margin: Int, upper: Side, edit rng: Rng) -> Duel {
  lanes = draw_lanes(cue, upper, edit rng)
  suspect = Entrant {
    animal: two.0,
    lane: lanes.0,
    pace: draw_pace(edit rng),
    lunge: if cue == :leap { draw_lunge(edit rng) } else { 0 },
    splashes: cue == :splash,
  }

  rival = Entrant { animal: two.1, lane: lanes.1, pace: draw_pace(edit rng) }
  Duel { suspect, rival, margin }
}

// Returns the suspect's lane and the rival's. They share a band, unless lanes are the cue.
fn draw_lanes(cue: Cue, upper: Side, edit rng: Rng) -> (Int, Int) {
  band = rng.below(3)
  bands = if cue == :lane { (2, 0) } else { (band, band) }
  loop {
    (suspect, rival) = (rng.between(1, lane_count), rng.between(1, lane_count))
    is_in_order = if upper == :suspect { suspect < rival } else { rival < suspect }
    if is_in_order and (centrality(suspect), centrality(rival)) == bands { return (suspect, rival) }
  }
}
