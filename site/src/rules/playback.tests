// Plays this pattern of gaps over and over.
fn played(pattern: [Int], refreshes: Int) -> Playback {
  var playback = Playback()
  for i in 0..refreshes { playback.refresh(pattern[i % pattern.size]) }
  playback
}

test "ten seconds are 600 frames on any fast screen" {
  rate = each(60, 72, 75, 90, 120, 144, 165, 240)
  expect played([1_000_000 / rate], rate * 10).frame == 600
}

test "a screen near 60 a second, or slower, shows a new frame at every refresh" {
  expect played([each(16_600, 16_683, 20_000, 33_333)], 2000).frame == 2000
  expect played([16_000, 17_000, 14_000, 19_000], 2000).frame == 2000
}

test "one missed refresh is a dropped frame, and jitter isn't" {
  expect played([16_667], 60).is_dropped(33_333)
  expect not played([16_667], 60).is_dropped(20_000)
  expect Playback().is_dropped(33_333)
}

test "a steady 30 a second isn't dropping frames, but a steady 20 is" {
  expect not played([33_333], 60).is_dropped(33_333)
  expect played([50_000], 60).is_dropped(50_000)
}

test "earlier stutters don't excuse a later one" {
  expect played([16_667, 16_667, 33_333], 60).is_dropped(33_333)
}
