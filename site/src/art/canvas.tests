// When the graphics are reset, the browser wipes every canvas, and its pen and any offscreen
// picture.
import test_tabs { BrowserTab, css, wait }
import ../samples { open_after }

with test_tabs

// A test can send the browser's events, but can't wipe a canvas. So the screen gets denser
// meanwhile, and a picture that's been made afresh shows it by its size.
fn expect_fresh_picture_after_reset(tab: BrowserTab) {
  tab.fire_event(css("canvas"), "contextlost")
  tab.resize(1280, 800, pixel_ratio: 1.5)
  wait(100ms)
  expect tab.attribute(css("canvas"), "width") == "960"

  tab.fire_event(css("canvas"), "contextrestored")
  wait(100ms)
  expect tab.attribute(css("canvas"), "width") == "1440"
  expect tab.color_at(css("canvas"), 880.0, 20.0).a == 255
}

test "the river is painted afresh after a graphics reset" {
  expect_fresh_picture_after_reset(open_after([]))
}
