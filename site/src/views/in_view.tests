// Every check that the judge can see the river and its buttons: that they fit the window, are
// brought into it, stay there while a pack swims, and aren't covered by a warning.
import random
import test_tabs { BoundingBox, BrowserTab, css, in_row, open_blank_tab, open_tab, wait }
import ../measuring { fits, river }
import ../playing { await_pack, call, call_packs, count_frames, prompt, set_off, wait_frames }
import ../rules/judges { hold_inquiry }
import ../samples {
  mixed_race, open_at_heat, open_with_inquiries, open_with_races, save_session, size_inquiry,
}

with test_tabs

fn expect_in_view_with_river(tab: BrowserTab, button: Str, width: Int, height: Int) {
  box = tab.bounding_box(button)
  expect fits(river(tab), width, height) and fits(box, width, height)
  expect not box.overlaps(river(tab))
}

test "a short window has all twelve lanes in view with Pause, and then with Next pack" {
  set_time_limit(3m)
  (width, height) = each(
    (533, 320),
    (480, 320),
    (800, 480),
    (853, 453),
    (883, 500),
    (915, 330),
    (932, 320),
    (320, 480),
    (844, 390),
    (390, 800),
  )
  tab = open_with_races([])
  tab.resize(width, height)
  set_off(tab)
  expect_in_view_with_river(tab, "Pause", width, height)
  call(tab, await_pack(tab))
  expect_in_view_with_river(tab, "Next pack", width, height)
}

// These lie on each side of every size where the layout changes, and between them.
const widths = [320, 375, 479, 480, 543, 544, 640, 641, 768, 896, 897, 1100, 1920]
const heights = [320, 351, 352, 400, 448, 449, 480, 553, 640, 1100]

// The last pack of race 6 has the longest prompt, beside the widest button.
test "any window from 480 by 320 up, or 320 by 480 up, shows all twelve lanes and the prompt" {
  set_time_limit(5m)
  windows = widths
    .flat_map(width => heights.map(height => (width, height)))
    .filter(it => max(it.0, it.1) >= 480)
  tab = open_blank_tab()
  tab.add_touch_screen()
  save_session(tab, List.filled(5, mixed_race))
  tab.visit("/")
  tab.click("Start the race")
  call(tab, await_pack(tab))
  tab.click("Next pack")

  // Carrying on brings the river into view, as starting does.
  var rivers = List<BoundingBox>()
  for (width, height) in windows {
    tab.press("p")
    tab.resize(width, height)
    tab.press("p")
    expect_in_view_with_river(tab, "Pause", width, height)
    rivers.push(river(tab))

    // A wider box would cut off lanes, and a narrower one would cut off the run to the line.
    expect 0.74 < river(tab).width / river(tab).height < 1.51
  }

  call(tab, await_pack(tab))
  for i, (width, height) in windows {
    tab.resize(width, height)
    now = river(tab)
    expect (now.width, now.height) == (rivers[i].width, rivers[i].height)

    // The page has been scrolled for other windows since, so this goes by where the river was.
    for box in tab.bounding_boxes(css(".prompt > *")) {
      expect fits(BoundingBox { ..box, y: box.y - now.y + rivers[i].y }, width, height)
      expect not box.overlaps(now)
    }
  }
}

// The layout changes at widths of 480, 544, 640 and 896, and at heights of 352 and 448.
test "a race shows the whole finish line, in a window of any shape and wherever it was scrolled" {
  set_time_limit(3m)
  width = each(320, 480, 544, 568, 640, 641, 896, 897, 1920)
  tab = open_with_races([])
  for height in [280, 390, 448, 700, 1100] {
    for scroll in [-2000.0, 2000.0] {
      tab.resize(width, height)
      tab.reload()
      tab.scroll_by(css(".prompt"), 0.0, scroll)
      tab.press("enter")
      expect tab.has_text(css(".prompt"), "Here comes pack 1")

      box = river(tab)
      expect fits(box, width, height)

      // The picture is cropped to its box. A wider box would cut off lanes, and a narrower one
      // would cut off the run to the line.
      expect 0.74 < box.width / box.height < 1.51
      expect box.height >= 279.0
    }
  }
}

test "a sideways phone shows all twelve lanes and the button that hands each pack in" {
  set_time_limit(3m)
  (width, height) = each((844, 390), (568, 320), (932, 430))
  tab = open_with_races([])
  tab.resize(width, height)
  tab.click("Start the race")
  start = river(tab)
  for label in ["Next pack", "Next pack", "Next pack", "Develop the photo"] {
    call(tab, await_pack(tab))
    expect river(tab) == start
    expect_in_view_with_river(tab, label, width, height)
    expect not tab.overflows_horizontally(css(".prompt, .prompt button"))
    tab.click(label)
  }
}

test "a phone shows Pause with all twelve lanes, and pressing it doesn't move the river" {
  set_time_limit(3m)
  (width, height) = each((390, 800), (844, 390), (320, 568), (568, 320), (932, 430))
  tab = open_with_races([mixed_race])
  tab.resize(width, height)
  set_off(tab)
  (start, button) = (river(tab), tab.bounding_box("Pause"))
  expect_in_view_with_river(tab, "Pause", width, height)

  for label in ["Pause", "Carry on", "Pause"] {
    tab.click(label)
    expect river(tab) == start
    expect tab.bounding_box(css(".pause")).overlaps(button)
    expect not tab.overflows_horizontally(css("html, .prompt, .prompt button"))
  }
}

test "a phone shows all twelve lanes, the count and the button that hands a heat in" {
  set_time_limit(3m)
  (width, height) = each((360, 700), (844, 390), (568, 320), (932, 430))
  tab = open_with_inquiries([size_inquiry(35)])
  tab.resize(width, height)
  tab.click("Resume inquiry")
  expect tab.texts(css(".banner p")) == ["Heat 36 of 36"] and tab.count(css(".waiting")) == 0
  banner = tab.bounding_box(css(".banner"))
  tab.click("Start the heat")
  start = river(tab)
  call(tab, await_pack(tab)[..1])
  label = tab.bounding_box(css(".heat-count"))
  expect river(tab) == start and fits(banner, width, height) and fits(label, width, height)
  expect_in_view_with_river(tab, "Hear the finding", width, height)

  // The count is in the sky, which is the top 76 of the picture's 640 pixels.
  expect label.y + label.height <= start.y + start.height * 76.0 / 640.0
  expect not tab.overflows_horizontally(css("html, .prompt, .prompt button"))
}

test "on a phone, the next pack brings all the lanes back into view" {
  tab = open_with_races([])
  tab.resize(360, 700)
  tab.click("Start the race")
  call(tab, await_pack(tab))
  tab.scroll_by(css(".prompt"), 0.0, 400.0)
  expect river(tab).y < -100.0
  tab.click("Next pack")
  wait(500ms)
  expect river(tab).y > -1.0
}

test "carrying on brings the lanes back, if the judge scrolled away during the pause" {
  tab = open_tab("/")
  tab.resize(390, 800)
  set_off(tab)
  tab.press("p")
  tab.scroll_by(css(".prompt"), 0.0, 600.0)
  expect river(tab).y < -400.0
  tab.press("p")
  expect river(tab).y > -1.0
}

// With 18 mistakes, the finding is taller than the window.
test "a card brings the top of its finding into view, or the whole river" {
  set_time_limit(3m)
  (width, height) = each((1366, 768), (390, 800), (844, 390))
  tab = open_with_inquiries([hold_inquiry(:splash, 1, _ => :rival)])
  tab.resize(width, height)
  for _ in 0..2 {
    tab.scroll_by(css(".masthead"), 0.0, 9000.0)
    tab.click(in_row("Splashes", "See the finding"))
    expect tab.bounding_box(css(".report")).y > -1.0
      and fits(tab.bounding_box(css(".report h2")), width, height)
  }

  for label in ["Hold an inquiry", "Resume inquiry"] {
    tab.scroll_by(css(".masthead"), 0.0, 9000.0)
    tab.click(in_row("Leaps", label))
    expect fits(river(tab), width, height)
      and fits(tab.bounding_box("Start the heat"), width, height)
    expect tab.is_focused("Start the heat")
  }
}

fn turn_wheel(tab: BrowserTab, pixels: F64) { tab.scroll_by(css("canvas"), 0.0, pixels) }

// Whether the wheel moves the page, which is then put back.
fn scrolls(tab: BrowserTab) -> Bool {
  before = river(tab).y
  turn_wheel(tab, 100.0)
  moved = before - river(tab).y
  turn_wheel(tab, -moved)
  moved > 99.0
}

// The first touch comes 1.6 seconds in.
test "no key and no wheel takes a lane out of the window, until the pack is ashore" {
  set_time_limit(3m)
  key = each("space", "pagedown", "end", "the wheel")
  tab = open_with_races([mixed_race])
  tab.resize(1366, 768)
  before = river(tab)
  set_off(tab)
  if key == "the wheel" { turn_wheel(tab, 500.0) } else { tab.press(key) }
  wait(1100ms)
  expect fits(river(tab), 1366, 768) and river(tab) == before
  expect prompt(tab) == "Here comes pack 1 of 4. Eyes on the line!"
  expect await_pack(tab).size == 3 and scrolls(tab)
}

test "Space still presses a focused button, and the page scrolls before a race and in a pause" {
  tab = open_with_races([mixed_race])
  tab.resize(1366, 768)
  expect scrolls(tab)
  tab.press_in("Start the race", "space")
  wait(500ms)
  tab.press_in("Pause", "space")
  expect prompt(tab) == "Paused" and scrolls(tab)
}

fn swipe(tab: BrowserTab, pixels: F64) {
  from = (river(tab).height - pixels) / 2.0
  tab.finger_down(css("canvas"), 100.0, from)
  tab.finger_move(css("canvas"), 100.0, from + pixels)
  tab.finger_up()
}

test "no swipe or turn of a phone takes a lane out of the window, in a race or a heat" {
  set_time_limit(3m)
  (from, to) = each(((390, 800), (390, 800)), ((390, 800), (800, 390)), ((844, 390), (390, 844)))
  tab = if each(false, true) { open_at_heat(5) } else { open_with_races([]) }
  tab.resize(from.0, from.1)
  count_frames(tab)
  set_off(tab)
  if from == to { swipe(tab, -300.0) } else { tab.resize(to.0, to.1) }

  // It has swum 25 frames, and the first touch is on frame 96.
  wait_frames(96 - 25)
  expect_in_view_with_river(tab, "Pause", to.0, to.1)
  expect await_pack(tab).size >= 2
}

const scrolling_keys = [
  "space", "pagedown", "pageup", "end", "home", "down", "up", "tab", "shift+tab",
]

// There's a new upset on every frame, from the start until the finish is over.
test "whatever the judge does to the page, every frame of a swim has all twelve lanes in view" {
  set_time_limit(5m)
  is_heat = each(false, true)
  var rng = random.new(if is_heat { 1 } else { 2 }), width = 1366, height = 768
  tab = if is_heat { open_at_heat(5) } else { open_with_races([]) }
  tab.resize(width, height)
  count_frames(tab)
  tab.click(if is_heat { "Start the heat" } else { "Start the race" })
  for _ in 0..130 {
    match rng.below(4) {
      0 => {
        key = scrolling_keys[rng.below(scrolling_keys.size)]
        if key != "space" or not tab.is_focused("Pause") { tab.press(key) }
      }
      1 => turn_wheel(tab, F64(rng.between(-900, 900)))
      2 => swipe(tab, F64(rng.between(-250, 250)))
      else => {
        (width, height) = (rng.between(320, 1400), rng.between(280, 900))
        tab.resize(width, height)
      }
    }

    wait_frames(1)
    expect fits(river(tab), width, height)
  }

  expect await_pack(tab).size >= 2
}

const warning = "Your changes couldn't be saved on this device."

fn warning_box(tab: BrowserTab) -> BoundingBox {
  tab.bounding_box(css("[role=alert]", showing: warning))
}

fn expect_uncovered(tab: BrowserTab, button: Str, width: Int, height: Int) {
  expect_in_view_with_river(tab, button, width, height)
  expect not warning_box(tab).overlaps(river(tab))
  expect not warning_box(tab).overlaps(tab.bounding_box(button))
}

test "the judge is warned when a race isn't saved, and that hides nothing in the next" {
  set_time_limit(4m)
  (width, height) = each((844, 390), (375, 553))
  tab = open_with_races([])
  tab.resize(width, height)
  tab.set_storage_full(true)
  tab.click("Start the race")
  call_packs(tab, 4)
  expect fits(warning_box(tab), width, height)

  tab.click("Next race")
  set_off(tab)
  expect_uncovered(tab, "Pause", width, height)
  call(tab, await_pack(tab))
  expect_uncovered(tab, "Next pack", width, height)
}

// A pointer can't be put where something else is in the way. There's a row of points for each lane.
fn expect_nothing_over_course(tab: BrowserTab) {
  box = tab.bounding_box(css(".course"))
  for row in 1..=14 {
    for column in 1..=3 {
      tab.point_at(css(".course"), box.width * F64(column) / 4.0, box.height * F64(row) / 15.0)
    }
  }
}

test "nothing lies over the river or its prompt at any stage of a heat, once a save has failed" {
  set_time_limit(5m)
  (width, height) = each((480, 320), (320, 480), (800, 480), (932, 430), (1366, 768))
  tab = open_with_inquiries([])
  tab.resize(width, height)
  tab.set_storage_full(true)
  tab.click(in_row("Leaps", "Hold an inquiry"))
  for box in [warning_box(tab), river(tab), tab.bounding_box(css(".banner"))] {
    expect fits(box, width, height)
  }

  expect not warning_box(tab).overlaps(tab.bounding_box(css(".course")))

  for label in ["Start the heat", "Pause", "Carry on"] {
    tab.click(label)
    expect_nothing_over_course(tab)
  }

  call(tab, await_pack(tab)[..1])
  expect_nothing_over_course(tab)
  tab.click("Next heat")
  expect fits(warning_box(tab), width, height) and tab.is_focused("Start the heat")
}

// The browser scrolls to whatever takes the focus, even when the judge can't scroll.
test "the warning can be dismissed by the keys during a heat, and no lane leaves the window" {
  set_time_limit(120s)
  tab = open_with_inquiries([])
  tab.resize(844, 390)
  tab.set_storage_full(true)
  tab.click(in_row("Leaps", "Hold an inquiry"))
  tab.click("Start the heat")
  tab.focus("Dismiss")
  wait(16ms)
  expect_in_view_with_river(tab, "Pause", 844, 390)
  tab.press("space")
  wait(16ms)
  expect_in_view_with_river(tab, "Pause", 844, 390)

  call(tab, await_pack(tab)[..1])
  tab.click("Next heat")
  expect tab.count(css("[role=alert]")) == 0 and fits(river(tab), 844, 390)
}
