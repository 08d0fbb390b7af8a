const pack: List<Animal> = [:rat, :ox, :dog, :pig]

fn call_with_ties(tied: [Animal]) -> Call {
  var call = Call()
  for animal in pack { call.add(animal) }
  for animal in tied { call.toggle_tie(animal) }
  call
}

// The places of the rat, ox, dog and pig, with 0 for one that isn't called.
fn places(call: Call) -> List<Int> { pack.map(animal => call.place_of(animal) else 0) }

test "an animal that's called again keeps its place" {
  var call = call_with_ties([])
  call.add(:rat)
  expect places(call) == [1, 2, 3, 4] and call.entries.size == 4
}

test "a tie shares the place above it" {
  expect places(call_with_ties([:dog])) == [1, 2, 2, 4]
  expect places(call_with_ties([:ox, :dog])) == [1, 1, 1, 4]
  expect places(call_with_ties([:dog, :dog])) == [1, 2, 3, 4]
  expect places(call_with_ties([:rat])) == [1, 2, 3, 4]
}

test "taking an animal out never ties two that weren't tied" {
  var call = call_with_ties([:dog])
  call.remove(:ox)
  expect places(call) == [1, 0, 2, 3]
}

test "taking one of three tied animals out leaves the others tied" {
  var call = call_with_ties([:ox, :dog])
  call.remove(:ox)
  expect places(call) == [1, 0, 1, 3]
}

test "a moved animal leaves its tie, and parts the one that it lands in" {
  var call = call_with_ties([:ox, :pig])
  call.move(:pig, 1)
  expect places(call) == [1, 3, 4, 2]
  call.move(:rat, 3)
  expect places(call) == [4, 2, 3, 1]
}

type Position = Int where 0 <= it < 4

// This is negative if `a` is called ahead of `b`, and 0 if they're tied.
fn standing(call: Call, a: Animal, b: Animal) -> Int? {
  ((try call.place_of(a)) - (try call.place_of(b))).clamp(-1, 1)
}

test "moving or removing an animal changes no other pair, but for a tie that it parts" (
  tied: List<Position>,
  from: Position,
  to: Position?,
) {
  before = call_with_ties(tied.map(i => pack[i]))
  var call = copy before
  if to is some(index) { call.move(pack[from], index) } else { call.remove(pack[from]) }
  expect call.place_of(pack[from]) == to.map(index => index + 1)

  others = pack.filter(animal => animal != pack[from])
  for a in others {
    for b in others {
      is_between = [standing(call, a, pack[from]), standing(call, pack[from], b)] is [
        some(1), some(1),
      ] | [some(-1), some(-1)]
      is_parted = is_between and standing(before, a, b) == 0
      expect standing(call, a, b)
        == if is_parted { standing(call, a, pack[from]) } else { standing(before, a, b) }
    }
  }
}
