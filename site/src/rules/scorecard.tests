// The rat wins alone. Then the dog and the pig tie, two frames ahead of the goat.
const packs: List<Pack> = [
  Pack { swimmers: [Swimmer { animal: :rat, lane: 9, finish: 100 }] },
  Pack {
    swimmers: [
      Swimmer { animal: :goat, lane: 1, finish: 302 },
      Swimmer { animal: :dog, lane: 2, finish: 300 },
      Swimmer { animal: :pig, lane: 3, finish: 300 },
    ],
  },
]

fn judged(animals: [Animal], tied: [Animal]) -> Scorecard {
  var first = Call(), second = Call()
  first.add(:rat)
  for animal in animals { second.add(animal) }
  for animal in tied { second.toggle_tie(animal) }
  Scorecard(packs, [first, second])
}

fn right(animals: [Animal], tied: [Animal]) -> Int { score_of(judged(animals, tied).pairs()).right }

test "places carry on from one pack to the next" {
  card = judged([:pig, :goat, :dog], [])
  expect card.rulings().map(ruling => ruling.called) == [1, 3, 4, 2]
  expect card.rulings().map(ruling => card.place_of(ruling.swimmer)) == [1, 4, 2, 2]
  expect card.pairs().map(pair => pair.margin()) == [0, 2, 2]
}

test "a dead heat has to be called as one, in either order" {
  expect right([:dog, :pig, :goat], [:pig]) == 3
  expect right([:pig, :dog, :goat], [:dog]) == 3
  expect right([:dog, :pig, :goat], []) == 2
}

test "calling everyone level earns only the true ties" {
  expect right([:dog, :pig, :goat], [:pig, :goat]) == 1
  expect right([:goat, :dog, :pig], []) == 0
}

test "a pair that's called backward costs just that pair" {
  marks = judged([:dog, :goat, :pig], []).pairs().map(pair => {
    (pair.earlier.swimmer.animal, pair.later.swimmer.animal, pair.is_right())
  })

  expect marks == [(:dog, :pig, false), (:dog, :goat, true), (:pig, :goat, false)]
}

type CloseFinish = Int where 100 <= it <= 102
type Finishes = List<CloseFinish> where 1 <= it.size <= 12

test "any two of a pack are paired once, however they tie" (finishes: Finishes) {
  rulings = List.filled_by(finishes.size, i => Ruling {
    swimmer: Swimmer { animal: Animal.all[i], lane: i + 1, finish: finishes[i] },
    called: i + 1,
  })

  pairs = JudgedPack { rulings }.pairs()
  for a in rulings {
    for b in rulings {
      expect pairs.count(pair => [(a, b), (b, a)].has((pair.earlier, pair.later))) == Int(a != b)
    }
  }
}
