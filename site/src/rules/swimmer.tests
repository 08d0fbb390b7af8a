const horse = Swimmer { animal: :horse, lane: 3, finish: 100, sprint_from: 20, pace: 300 }

test "a swimmer cruises, sprints, touches and comes to rest" {
  distances = [0, 20, 99, 100, 101, 400].map(frame => horse.distance_to_line(frame))
  expect distances == [25_100, 24_000, 300, 0, -300, -15_000]
}

test "a leaper trails a swimmer that it ties with, right up to the line" (frame: u8) {
  leaper = Swimmer { ..horse, lunge: 200 }
  is_behind = leaper.distance_to_line(frame) > horse.distance_to_line(frame)
  expect is_behind == (frame < 100)
}
