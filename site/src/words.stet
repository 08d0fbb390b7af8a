// The page's wording for numbers and results.

// This is right for the twelve places.
pub table ordinal(place: Int) -> Text {
  1    => "1st"
  2    => "2nd"
  3    => "3rd"
  else => "{place}th"
}
