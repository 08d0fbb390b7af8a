// Pauses races and heats on the page.
import test_tabs { BrowserTab, TestColor, css, in_row, open_blank_tab, open_tab, wait }
import ../measuring { painted_colors }
import ../playing { await_pack, call, call_packs, count_frames, prompt, set_off, wait_frames }
import ../samples {
  mixed_race, open_at_heat, open_with_races, save_session, saved_session, six_races, size_inquiry,
}

with test_tabs

// A slice across all twelve lanes, where the first pack is half a second into a race.
fn slice_of_river(tab: BrowserTab) -> List<TestColor> {
  painted_colors(tab, List.filled_by(138, i => (470.0, F64(76 + 4 * i))))
}

test "a race stands still for a minute, and then swims in and is scored as usual" {
  set_time_limit(4m)
  tab = open_tab("/")
  set_off(tab)
  tab.click("Pause")
  stopped = slice_of_river(tab)
  tab.set_frame_rate(5)
  wait(1m)
  tab.set_frame_rate(60)
  wait(300ms)
  expect slice_of_river(tab) == stopped
  expect prompt(tab) == "Paused" and tab.count(css(".lane")) == 0

  tab.click("Carry on")
  wait(300ms)
  expect slice_of_river(tab) != stopped
  expect prompt(tab) == "Here comes pack 1 of 4. Eyes on the line!" and tab.is_visible("Pause")
  call_packs(tab, 4)
  names = tab.texts(css(".result .animal"))
  expect tab.texts(css(".result tbody tr"))[0].starts_with("1 {names[0]} 96 ")
  expect tab.has_text(css(".result h2"), " of 12 close pairs right")
}

// The first pack is ashore on frame 180.
test "a pack has all of its frames left after an hour in another tab" {
  set_time_limit(120s)
  tab = open_tab("/")
  count_frames(tab)
  set_off(tab)
  tab.click("Pause")
  tab.hide()
  wait(1h)
  tab.show()
  wait(100ms)

  // It stopped on frame 25, and a click ends with a refresh, which shows the next.
  tab.click("Carry on")
  wait_frames(179 - 26)
  expect tab.is_visible("Pause")
  wait_frames(1)
  expect tab.count(css(".lane")) == 3
}

test "a paused heat can't be left, and counts once it's carried on" {
  set_time_limit(120s)
  tab = open_at_heat(5)
  set_off(tab)
  tab.click("Pause")
  expect tab.texts(css(".heat-count")) == ["Heat 5 of 36"] and prompt(tab) == "Paused"
  exits = ["Back to the verdict", "Review race 2", in_row("Lanes", "Hold an inquiry")]
  expect exits.all(exit => tab.is_disabled(exit))

  tab.click("Carry on")
  call(tab, await_pack(tab)[..1])
  tab.click("Next heat")
  wait(4s)
  expect tab.texts(css(".heat-count")) == ["Heat 6 of 36"] and tab.is_visible("Start the heat")
  expect saved_session(tab).inquiries[0].handed_in() == 5
}

test "a reload loses a paused heat, and keeps the earlier picks" {
  set_time_limit(120s)
  tab = open_at_heat(5)
  set_off(tab)
  tab.click("Pause")
  tab.reload()
  tab.click("Resume inquiry")
  expect tab.texts(css(".heat-count")) == ["Heat 5 of 36"]
  tab.click("Start the heat")
  expect prompt(tab) == "Here comes heat 5. Eyes on the line!" and await_pack(tab).size == 2
  expect saved_session(tab).inquiries == [size_inquiry(4)]
}

test "a double click on Next pack doesn't pause the pack that follows" {
  set_time_limit(120s)
  tab = open_tab("/")
  set_off(tab)
  call(tab, await_pack(tab))
  next = tab.bounding_box("Next pack")
  tab.double_click("Next pack")
  expect prompt(tab) == "Here comes pack 2 of 4. Eyes on the line!"
  expect not tab.bounding_box("Pause").overlaps(next) and await_pack(tab).size == 3
}

test "a double click on Next pack doesn't pause, even if its first click scrolls Pause under it" {
  set_time_limit(120s)
  tab = open_tab("/")
  tab.resize(844, 390)
  set_off(tab)
  pause = tab.bounding_box("Pause")
  call(tab, await_pack(tab))
  tab.scroll_by(css(".prompt"), 0.0, tab.bounding_box("Next pack").y - pause.y)
  expect tab.bounding_box("Next pack").overlaps(pause)
  tab.double_click("Next pack")
  expect tab.bounding_box("Pause") == pause and await_pack(tab).size == 3
}

test "two quick clicks on Pause itself pause and carry on" {
  tab = open_tab("/")
  set_off(tab)
  tab.double_click("Pause")
  expect await_pack(tab).size == 3
}

fn expect_no_pausing(tab: BrowserTab) {
  before = tab.screen()
  tab.press("p")
  expect tab.count(css(".pause")) == 0 and tab.screen() == before
}

test "there's no Pause, and P does nothing, before a race, during a call or on the photos" {
  set_time_limit(120s)
  tab = open_with_races([mixed_race])
  tab.click("Review race 1")
  expect_no_pausing(tab)
  tab.click("Next race")
  expect_no_pausing(tab)
  set_off(tab)
  expect tab.texts(css(".pause")) == ["Pause"]

  pack = await_pack(tab)
  expect_no_pausing(tab)
  call(tab, pack)
  tab.click("Next pack")
  expect tab.texts(css(".pause")) == ["Pause"]
}

test "P pauses a later pack twice, and the race is recorded once with its earlier calls" {
  set_time_limit(3m)
  tab = open_with_races([mixed_race])
  set_off(tab)
  called = await_pack(tab).reversed()
  call(tab, called)
  tab.click("Next pack")
  for swim in [500ms, 250ms] {
    wait(swim)
    tab.press("p")
    wait(1s)
    expect prompt(tab) == "Paused" and tab.texts(css(".handed-in .name")) == called
    expect tab.is_disabled("Review race 1") and tab.is_disabled("Start over")
    tab.press("p")
    expect prompt(tab) == "Here comes pack 2 of 4. Eyes on the line!"
  }

  call_packs(tab, 3)
  [first, second] = saved_session(tab).scorecards else panic("there should be two races")
  expect first == mixed_race
  expect second.rulings().sorted_by(it => it.called)[..3].map(it => "{it.swimmer.animal.label}")
    == called
}

test "P counts once however long it's held, as a capital too, and not with Ctrl" {
  tab = open_tab("/")
  set_off(tab)
  tab.press("ctrl+p")
  expect tab.is_visible("Pause")
  tab.key_down("p")
  tab.key_repeat("p")
  tab.key_up("p")
  expect tab.is_visible("Carry on")
  tab.press("P")
  expect tab.is_visible("Pause")
  tab.press("shift+p")
  expect tab.is_visible("Carry on")
}

// The first finish runs from frame 86 to 123.
test "carrying on offers a rerun just when the pause came during the finish" {
  set_time_limit(3m)
  frame = each(85, 86, 123)
  tab = open_tab("/")
  count_frames(tab)
  tab.click("Start the race")
  wait_frames(frame)
  tab.press("p")
  wait(200ms)
  expect prompt(tab) == "Paused" and tab.count(css(".banner")) == 0

  tab.press("p")
  wait(2s)
  is_at_finish = frame >= 86
  expect tab.is_visible("Rerun the race") == is_at_finish
  expect tab.count(css(".lane")) == if is_at_finish { 0 } else { 3 }
}

test "a heat that's paused at its finish is rerun at no cost, and the device isn't blamed" {
  set_time_limit(3m)
  before = [size_inquiry(4)]
  tab = open_blank_tab()
  tab.resize(800, 700, pixel_ratio: 1.5)
  save_session(tab, six_races, inquiries: before)
  tab.visit("/")
  tab.click("Resume inquiry")
  tab.click("Start the heat")
  for _ in 0..2 {
    wait(1600ms)
    tab.click("Pause")
    wait(200ms)
    tab.click("Carry on")
    expect tab.texts(css(".banner h2, .banner p")) == [
      "No penalty",
      "The finish was cut in two",
      "You paused right at the finish, so this heat doesn't count.",
    ]
    expect prompt(tab) == "You can pause before a finish, and lose nothing."
    tab.click("Rerun the heat")
  }

  expect await_pack(tab).size == 2 and tab.texts(css(".heat-count")) == ["Heat 5 of 36"]
  expect saved_session(tab).inquiries == before and tab.attribute(css("canvas"), "width") == "1440"
}

// The first pack is ashore on frame 180.
test "once a finish is over, Pause stays but stops nothing, and nor does P" {
  set_time_limit(3m)
  (frame, uses_key) = (each(124, 179), each(true, false))
  tab = open_tab("/")
  count_frames(tab)
  tab.click("Start the race")
  button = tab.bounding_box("Pause")
  wait_frames(frame)
  always(
    () => prompt(tab) != "Paused",
    () => {
      expect tab.bounding_box("Pause") == button
      if uses_key { tab.press("p") } else { tab.click("Pause") }
      wait_frames(179 - frame)
      expect tab.count(css(".lane")) == 0 and tab.bounding_box("Pause") == button
      wait_frames(1)
      expect tab.count(css(".lane")) == 3
    },
  )

  call(tab, await_pack(tab))
  tab.click("Next pack")
  wait(500ms)
  expect prompt(tab) == "Here comes pack 2 of 4. Eyes on the line!"
  tab.press("p")
  expect prompt(tab) == "Paused"
}

test "a heat swims on if P comes 4 frames after its second touch, and counts once" {
  set_time_limit(120s)
  heat = size_inquiry(35).line_up(0) else panic("one heat is left")
  tab = open_at_heat(36)
  count_frames(tab)
  tab.click("Start the heat")
  wait_frames(heat.pack().last_touch() + 4)
  tab.press("p")
  expect prompt(tab) == "Here comes heat 36. Eyes on the line!"
  call(tab, await_pack(tab)[..1])
  tab.click("Hear the finding")
  expect saved_session(tab).inquiries[0].handed_in() == 36
}
