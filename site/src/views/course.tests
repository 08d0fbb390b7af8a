import test_tabs { TestColor, css, in_row, open_blank_tab, open_tab, wait }
import ../measuring { painted_color }
import ../playing { await_pack, call, call_packs, prompt, set_off, stall }
import ../rules/playback { Microseconds }
import ../samples { mixed_race, open_with_races, save_session }
import ../stopwatch { Stopwatch }

with test_tabs

test "the river has its finish line" {
  tab = open_tab("/")
  wait(100ms)
  expect painted_color(tab, 762.0, 80.0) == TestColor { r: 232, g: 69, b: 47, a: 255 }
}

test "a race's banner gives its round, and it and the prompt mention ties only if there may be one" {
  set_time_limit(3m)
  with_ties = "Happy with that order? Mark any tie on your card."
  (number, title, packs, question) = each(
    (1, "By a length", "3, with 12 frames between noses.", "Happy with that order?"),
    (2, "By a neck", "3, with 8 frames between noses.", "Happy with that order?"),
    (3, "By a head", "3, with 5 frames between noses. Some may tie.", with_ties),
    (6, "By a breath", "6, with 1 frame between noses. Some may tie.", with_ties),
  )
  tab = open_with_races(List.filled(number - 1, mixed_race))
  expect tab.texts(css(".banner > *"))
    == ["Race {number} of 6", title, "They come in packs of {packs}", "Start the race"]
  expect tab.name_of(css("canvas"))
    == "Twelve animals swim from left to right, toward a red and white line."
  tab.click("Start the race")
  call(tab, await_pack(tab))
  expect prompt(tab) == question
}

test "the race waits until the whole pack is called, and a call can be taken back" {
  set_time_limit(120s)
  tab = open_tab("/")
  tab.click("Start the race")
  pack = await_pack(tab)
  expect pack.size == 3 and pack.has("Rat") and pack.has("Ox")

  call(tab, [pack[2], pack[0]])
  expect tab.texts(css(".lane .place")) == ["2", "?", "1"]
  expect prompt(tab) == "Whose nose touched 3rd? Pick it on the bank."
  expect tab.is_disabled("Next pack")

  call(tab, [pack[2]])
  expect tab.texts(css(".lane .place")) == ["1", "?", "?"]
  call(tab, pack[1..])
  tab.double_click("Next pack")
  expect prompt(tab) == "Here comes pack 2 of 4. Eyes on the line!"

  call(tab, await_pack(tab))
  expect tab.texts(css(".lane .place")) == ["4", "5", "6"]
}

test "a stall at the finish reruns the race from its first pack" {
  set_time_limit(120s)
  tab = open_tab("/")
  tab.click("Start the race")
  call(tab, await_pack(tab))
  tab.click("Next pack")
  wait(1600ms)
  stall(tab)
  expect tab.is_visible("A frame was dropped")
  wait(2s)
  expect tab.count(css(".lane")) == 0

  tab.click("Rerun the race")
  expect await_pack(tab).has("Rat")
  expect prompt(tab) == "Whose nose touched 1st? Pick it on the bank."
}

test "a race that stalled says so, and still awaits its rerun after a look at an earlier one" {
  set_time_limit(120s)
  notice: List<Text> = [
    "No penalty",
    "A frame was dropped",
    "The picture stalled right at the finish, so this race doesn't count.",
    "Rerun the race",
  ]
  tab = open_with_races([mixed_race])
  tab.click("Start the race")
  wait(1600ms)
  stall(tab)
  expect tab.texts(css(".banner > *")) == notice
  expect prompt(tab) == "If this keeps happening, try closing other tabs or programs."

  tab.click("Review race 1")
  tab.click("Next race")
  expect tab.texts(css(".banner > *")) == notice
}

test "a stall in open water does no harm" {
  tab = open_tab("/")
  set_off(tab)
  stall(tab)
  expect await_pack(tab).size == 3
}

// Every paint is done this long after its refresh.
data SteadyLag { lag: Microseconds }

SteadyLag is Stopwatch {
  fn since(self, _refresh: F64) -> Microseconds { @lag }
}

// Chromium tells a busy page the time that a refresh was due, however late the page gets to it.
test "a frame of the finish that's painted 19 ms late has its race rerun"
    with Stopwatch = SteadyLag { lag: 1_000 } {
  set_time_limit(120s)
  tab = open_tab("/")
  tab.click("Start the race")
  wait(1600ms)
  Stopwatch.since.answer_next(20_000)
  wait(100ms)
  expect tab.is_visible("A frame was dropped")
}

// The first finish runs from frame 86 to 123. A lag that every frame shares does no harm.
test "a late paint spoils a race just when it holds up a frame of the finish by half a frame"
    with Stopwatch = SteadyLag { lag: 12_000 } {
  set_time_limit(3m)
  (rate, frame, delay) = each(
    (50, 85, 40_000),
    (50, 86, 10_000),
    (50, 96, 9_999),
    (50, 123, 10_000),
    (50, 124, 40_000),
    (25, 96, 16_000),
    (25, 96, 17_000),
  )
  frame_time = 1_000_000 / max(rate, 30)
  tab = open_tab("/")
  tab.set_frame_rate(rate)
  wait(200ms)
  tab.click("Start the race")
  for painted in 1..=frame {
    Stopwatch.since.answer_next(12_000 + if painted == frame { delay } else { 0 })
  }

  // One wait covers the finish. Each ends with refreshes that take no time, as no slow screen's do.
  wait(1s * 126 / rate)
  expect tab.is_visible("A frame was dropped") == (86 <= frame <= 123 and 2 * delay >= frame_time)
}

test "a race can be judged on a slow screen or a fast one" {
  set_time_limit(120s)
  tab = open_tab("/")
  tab.set_frame_rate(each(30, 75, 144))
  tab.click("Start the race")
  expect await_pack(tab).size == 3
}

test "a fast screen that holds frames at the finish has its race rerun, though no gap is 25 ms" {
  set_time_limit(120s)
  tab = open_tab("/")
  tab.set_frame_rate(250)
  tab.click("Start the race")
  wait(1500ms)
  for _ in 0..4 {
    tab.hide()
    wait(16ms)
    tab.show()
    wait(28ms)
  }

  expect tab.is_visible("A frame was dropped")
}

// A page test can't choose each gap, so the exact patterns of stutter are in rules/race.tests.
test "a screen whose rate keeps changing has its race rerun" {
  set_time_limit(120s)
  tab = open_tab("/")
  tab.click("Start the race")
  for _ in 0..16 {
    tab.set_frame_rate(30)
    wait(200ms)
    tab.set_frame_rate(60)
    wait(34ms)
  }

  expect tab.is_visible("A frame was dropped")
}

test "a device that keeps dropping frames gets fewer pixels to draw" {
  set_time_limit(120s)
  tab = open_blank_tab()
  tab.resize(800, 700, pixel_ratio: 1.5)
  tab.visit("/")
  tab.set_frame_rate(10)
  tab.click("Start the race")
  for _ in 0..2 {
    expect tab.attribute(css("canvas"), "width") == "1440"
    wait(9s)
    tab.click("Rerun the race")
  }

  expect tab.attribute(css("canvas"), "width") == "960"
}

test "a race's rerun and a heat's both count toward the lighter picture" {
  set_time_limit(3m)
  tab = open_blank_tab()
  tab.resize(800, 700, pixel_ratio: 1.5)
  save_session(tab, List.filled(5, mixed_race))
  tab.visit("/")
  tab.click("Start the race")
  wait(1600ms)
  stall(tab)
  tab.click("Rerun the race")
  expect tab.attribute(css("canvas"), "width") == "1440"

  call_packs(tab, 2)
  tab.click(in_row("Size", "Hold an inquiry"))
  tab.click("Start the heat")
  wait(1600ms)
  stall(tab)
  expect tab.attribute(css("canvas"), "width") == "1440"
  tab.click("Rerun the heat")
  expect tab.attribute(css("canvas"), "width") == "960"
}
