// Checks that the judge can see what they're marked on, and the buttons that go with it.
import test_tabs { BrowserTab, css, wait }
import ../playing { await_pack, call, fits }
import ../samples { open_after }

with test_tabs

fn river(tab: BrowserTab) -> test_tabs.BoundingBox { tab.bounding_box(css("canvas")) }

fn expect_in_view_with_river(tab: BrowserTab, button: Str, width: Int, height: Int) {
  box = tab.bounding_box(button)
  expect fits(river(tab), width, height) and fits(box, width, height)
  expect not box.overlaps(river(tab))
}

test "a short window has all twelve lanes in view with Pause, and then with Next pack" {
  set_time_limit(3m)
  (width, height) = each(
    (533, 320),
    (480, 320),
    (800, 480),
    (853, 453),
    (883, 500),
    (915, 330),
    (932, 320),
    (320, 480),
    (844, 390),
    (390, 800),
  )
  tab = open_after([])
  tab.resize(width, height)
  tab.set_frame_rate(30)
  tab.click("Start the race")
  wait(500ms)
  expect_in_view_with_river(tab, "Pause", width, height)
  call(tab, await_pack(tab))
  expect_in_view_with_river(tab, "Next pack", width, height)
}
