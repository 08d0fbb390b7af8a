import random

// Plays this pattern of gaps over and over.
fn played(pattern: [Int], refreshes: Int) -> Playback {
  var playback = Playback()
  for i in 0..refreshes { playback.refresh(pattern[i % pattern.size]) }
  playback
}

test "ten seconds are 600 frames on any fast screen" {
  rate = each(60, 90, 100, 120, 144, 165, 240)
  expect played([1_000_000 / rate], rate * 10).frame == 600
}

test "a screen of 87 a second, or slower, shows a new frame at every refresh" {
  expect played([each(11_494, 11_764, 13_333, 13_888, 16_600, 16_683, 20_000, 33_333)], 2000).frame
    == 2000
  expect played([16_000, 17_000, 14_000, 19_000], 2000).frame == 2000
}

// To keep to 60, these would have to hold some frames for so long that a late refresh drops them.
test "of the screens from 90 a second up, only those from 121 to 131 run fast" {
  for rate in 90..=360 {
    frames = played([1_000_000 / rate], rate * 2).frame
    expect frames == if rate is 121..=131 { rate } else { 120 }
  }
}

test "a fast screen keeps its pace though its refreshes are uneven, or after a stall" {
  rate = each(90, 120, 144)
  var rng = random.new(rate), playback = Playback(), previous = 0
  playback.refresh(each(16_667, 1_000_000))
  for refresh in 1..=rate * 10 {
    now = refresh * 1_000_000 / rate + rng.between(0, 2_000)
    playback.refresh(now - previous)
    previous = now
  }

  expect 601 <= playback.frame <= 602
}

// The longest that one frame stays up in ten seconds, on a clock that counts in `tick`s.
fn longest_stay(gap: Int, tick: Int) -> Int {
  var playback = Playback(), previous = 0, shown_at = 0, longest = 0
  for i in 1..10_000_000 / gap {
    (now, frame) = (i * gap / tick * tick, playback.frame)
    playback.refresh(now - previous)
    longest = max(longest, now - shown_at)
    if playback.frame > frame { shown_at = now }
    previous = now
  }

  longest
}

// Browsers round their clocks, some to a whole millisecond.
test "no steady screen from 60 to 360 a second is made to hold a frame for 25 ms" {
  tick = each(1, 100, 1000)
  rates = List.filled_by(301, i => 60 + i)
  expect rates.filter(rate => longest_stay(1_000_000 / rate, tick) >= 25_000) == []
}

// Whether a frame is dropped if it stays up for one such gap, after 60 refreshes of the pattern.
fn drops(pattern: [Int], gap: Int) -> Bool { played(pattern, 60).is_dropped(gap, gap) }

test "one missed refresh is a dropped frame, and jitter isn't" {
  expect drops([16_667], 33_333) and drops([20_000], 40_000)
  expect not drops([16_667], 20_000)
  expect not drops([16_667], 24_999) and drops([16_667], 25_000)
  expect Playback().is_dropped(33_333, 33_333)
}

test "a steady 30 a second isn't dropping frames, but a steady 20 is" {
  expect not drops([33_333], 33_333)
  expect not drops([30_000, 36_000], 36_000)
  expect drops([50_000], 50_000)
}

test "earlier stutters don't excuse a later one" {
  expect drops([16_667, 16_667, 33_333], 33_333)
  expect drops([33_333, 33_333, 16_667], 33_333)
  expect drops(List.filled(39, 33_333) + [16_667], 33_333)
}
