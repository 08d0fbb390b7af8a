import ./swimmer { Swimmer }

const smooth = 16_667
const stutter = 33_333

// The rat and ox touch on frames 100 and 105, and the pig on frame 300.
fn started() -> Race {
  rat = Swimmer { animal: :rat, lane: 2, finish: 100 }
  ox = Swimmer { animal: :ox, lane: 1, finish: 105 }
  pig = Swimmer { animal: :pig, lane: 3, finish: 300 }
  var race = Race([Pack { swimmers: [ox, rat] }, Pack { swimmers: [pig] }])
  race.start()
  race
}

fn swim(edit race: Race, refreshes: Int) {
  for _ in 0..refreshes { race.refresh(smooth) }
}

fn hand_in(edit race: Race, animals: [Animal]) {
  for animal in animals { race.change_call(:pick(animal)) }
  race.hand_in()
}

test "the race holds for each pack until all of it is called" {
  var race = started()
  swim(edit race, 999)
  expect race.stage == :calling and race.playback.frame == 165
  hand_in(edit race, [:rat, :pig])
  expect race.stage == :calling and race.call.entries.size == 1
  hand_in(edit race, [:ox])
  expect race.stage == :swimming
  swim(edit race, 999)
  hand_in(edit race, [:pig])
  expect race.stage == :finished
  expect race.place_of(:ox) == 2 and race.place_of(:pig) == 3 and race.place_of(:dog) is none
}

test "nobody can be called before landing" {
  var race = started()
  hand_in(edit race, [:rat, :ox])
  expect race == started()
}

test "a dropped frame spoils the race only at the finish" {
  frame = each(0..165)
  var race = started()
  swim(edit race, frame)
  race.refresh(stutter)
  expect (race.stage == :spoiled) == (90 <= frame <= 108)
}

test "a later pack's finish is guarded too" {
  var race = started()
  swim(edit race, 165)
  hand_in(edit race, [:rat, :ox])
  swim(edit race, 135)
  race.refresh(stutter)
  expect race.stage == :spoiled
}
