import ./animals { Animal }

fn places(finishes: [Int]) -> List<Int> {
  field = List.filled_by(finishes.size, i => Swimmer {
    animal: Animal.all[i],
    lane: i + 1,
    finish: finishes[i],
  })

  field.map(swimmer => place_of(swimmer, field))
}

test "one frame is enough to part two animals, whatever their lanes" {
  expect places([102, 100, 101]) == [3, 1, 2]
}

test "animals on the same frame share a place" {
  expect places([105, 101, 100, 101]) == [4, 2, 1, 2]
  expect places([7, 7, 7]) == [1, 1, 1]
}
