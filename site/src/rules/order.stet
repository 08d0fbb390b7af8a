// The finishing order, which comes from whole frame numbers and from nothing else.
import ./swimmer { Swimmer }

// Animals that tie share a place, and the next place is skipped, as in 1, 2, 2, 4.
pub fn place_of(swimmer: Swimmer, field: [Swimmer]) -> Int {
  1 + field.count(other => other.finish < swimmer.finish)
}

pub proof fn places_follow_frames(field: [Swimmer], a: Swimmer, b: Swimmer) {
  require field.has(a) and field.has(b)
  claim (place_of(a, field) < place_of(b, field)) == (a.finish < b.finish)
  claim (place_of(a, field) == place_of(b, field)) == (a.finish == b.finish)
}
