// The counting behind the claim that each pair of a pack is listed once. None of this runs.

// Each item beside each one that comes after it.
pub spec fn twos<T: Exact>(items: [T]) -> [(T, T)] {
  claim 2 * result.size == items.size * (items.size - 1)

  first = items.first() else return []
  items[1..].map(later => (first, later)) + twos(items[1..])
}

// The number of ways to match an item on the left with one on the right.
pub spec fn matches<T: Exact>(left: [T], right: [T], is_match: fn(T, T) -> Bool) -> Int {
  left.sum(a => right.count(b => is_match(a, b)))
}

pub proof fn twos_count_each_match<T: Exact>(items: [T], is_match: fn(T, T) -> Bool) {
  require every item in items { not is_match(item, item) }
  claim matches(items, items, is_match)
    == twos(items).count(two => is_match(two.0, two.1))
      + twos(items).count(two => is_match(two.1, two.0))

  if items.first() is some(first) {
    rest = items[1..]
    twos_count_each_match(rest, is_match)
    matches_without_first(rest, items, is_match)

    // The first item adds its matches with the rest, each way around, to both sides.
    ahead = rest.count(later => is_match(first, later))
    behind = rest.count(later => is_match(later, first))
    prove matches(items, items, is_match) == ahead + matches(rest, items, is_match)
    prove twos(items).count(two => is_match(two.0, two.1))
      == ahead + twos(rest).count(two => is_match(two.0, two.1))
    prove twos(items).count(two => is_match(two.1, two.0))
      == behind + twos(rest).count(two => is_match(two.1, two.0))
  }
}

proof fn matches_without_first<T: Exact>(left: [T], right: [T], is_match: fn(T, T) -> Bool) {
  require right.size > 0
  claim matches(left, right, is_match)
    == left.count(a => is_match(a, right[0])) + matches(left, right[1..], is_match)

  if left.size > 0 { matches_without_first(left[1..], right, is_match) }
}

pub proof fn matches_ignore_order<T: Exact>(items: [T], shuffled: [T], is_match: fn(T, T) -> Bool) {
  require is_permutation(items, shuffled)
  claim matches(items, items, is_match) == matches(shuffled, shuffled, is_match)

  prove matches(items, items, is_match) == matches(items, shuffled, is_match)
}

pub proof fn matches_of_two<T: Exact>(left: [T], right: [T], a: T, b: T) {
  require right.count_of(b) == 1
  claim matches(left, right, (x, y) => x == a and y == b) == left.count_of(a)
}
