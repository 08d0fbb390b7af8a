// When the graphics are reset, the browser wipes every canvas, and its pen and any offscreen
// picture.
import test_tabs { BrowserTab, css, wait }
import ../playing { await_pack }
import ../samples { mixed_race, open_with_races }

with test_tabs

// A test can send the browser's events, but can't wipe a canvas. So the screen gets denser
// meanwhile, and a picture that's been made afresh shows it by its size.
fn expect_fresh_picture_after_reset(tab: BrowserTab) {
  tab.fire_event(css("canvas"), "contextlost")
  tab.resize(1280, 800, pixel_ratio: 1.5)
  wait(100ms)
  expect tab.attribute(css("canvas"), "width") == "960"

  tab.fire_event(css("canvas"), "contextrestored")
  wait(100ms)
  expect tab.attribute(css("canvas"), "width") == "1440"
  expect tab.color_at(css("canvas"), 880.0, 20.0).a == 255
}

test "the river is painted afresh after a graphics reset" {
  expect_fresh_picture_after_reset(open_with_races([]))
}

test "a photo is painted afresh after a graphics reset, whether it's developing or still" {
  tab = open_with_races([mixed_race])
  tab.click("Review race 1")
  wait(each(500ms, 4s))
  expect_fresh_picture_after_reset(tab)
}

test "no finish is swum on a blank canvas, but the race waits in open water, or else is rerun" {
  set_time_limit(120s)
  (lost_after, is_at_finish) = each((500ms, false), (1600ms, true))
  tab = open_with_races([])
  tab.click("Start the race")
  wait(lost_after)
  tab.fire_event(css("canvas"), "contextlost")
  wait(4s)
  tab.fire_event(css("canvas"), "contextrestored")
  wait(100ms)
  expect tab.count(css(".lane")) == 0
  expect tab.is_visible("A frame was dropped") == is_at_finish
  if not is_at_finish { expect await_pack(tab).size == 3 }
}
