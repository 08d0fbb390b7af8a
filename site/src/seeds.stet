// Where a race's draw comes from. It's a port so that a page test can choose the race.

pub port Seeds {
  next() -> u64
}

pub data RandomSeeds {}

pub RandomSeeds is Seeds {
  fn next(self) -> u64 { Random.bytes(8).load_le64(0) }
}

test "each race gets a new seed" with Seeds = RandomSeeds {} {
  first = Seeds.next()
  expect Seeds.next() != first
}
