import test_tabs { css, wait }
import ./playing { await_pack, call }
import ./samples { mixed_race, open_after }

with test_tabs

test "every screen fits a phone" {
  races = each(0, 1, 6)
  tab = open_after(List.filled(races, mixed_race))
  tab.resize(360, 700)
  expect not tab.overflows_horizontally(css("html"))
  if races > 0 {
    tab.click("Review race 1")
    expect not tab.overflows_horizontally(css("html, .finishers, [role=tablist]"))
  }
}

test "on a phone, the next pack brings all the lanes back into view" {
  tab = open_after([])
  tab.resize(360, 700)
  tab.click("Start the race")
  call(tab, await_pack(tab))
  tab.scroll_by(css(".prompt"), 0.0, 400.0)
  expect tab.bounding_box(css("canvas")).y < -100.0
  tab.click("Next pack")
  wait(500ms)
  expect tab.bounding_box(css("canvas")).y > -1.0
}
