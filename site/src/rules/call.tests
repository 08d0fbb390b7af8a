const pack: List<Animal> = [:rat, :ox, :dog, :pig]

fn call_with_ties(tied: [Animal]) -> Call {
  var call = Call()
  for animal in pack { call.add(animal) }
  for animal in tied { call.toggle_tie(animal) }
  call
}

// The places of the rat, ox, dog and pig, with 0 for one that isn't called.
fn places(call: Call) -> List<Int> { pack.map(animal => call.place_of(animal) else 0) }

test "an animal that's called again keeps its place" {
  var call = call_with_ties([])
  call.add(:rat)
  expect places(call) == [1, 2, 3, 4] and call.entries.size == 4
}

test "a tie shares the place above it" {
  expect places(call_with_ties([:dog])) == [1, 2, 2, 4]
  expect places(call_with_ties([:ox, :dog])) == [1, 1, 1, 4]
  expect places(call_with_ties([:dog, :dog])) == [1, 2, 3, 4]
  expect places(call_with_ties([:rat])) == [1, 2, 3, 4]
}

test "taking an animal out never ties two that weren't tied" {
  var call = call_with_ties([:dog])
  call.remove(:ox)
  expect places(call) == [1, 0, 2, 3]
}

test "taking one of three tied animals out leaves the others tied" {
  var call = call_with_ties([:ox, :dog])
  call.remove(:ox)
  expect places(call) == [1, 0, 1, 3]
}

test "a moved animal leaves its tie, and parts the one that it lands in" {
  var call = call_with_ties([:ox, :pig])
  call.move(:pig, 1)
  expect places(call) == [1, 3, 4, 2]
  call.move(:rat, 3)
  expect places(call) == [4, 2, 3, 1]
}
