// Steps that the page's tests share.
import test_tabs { BrowserTab, becomes_true, css, wait }

// Starts the race or heat that's lined up, and lets it swim for a while, well short of its finish.
pub fn set_off(tab: BrowserTab) {
  tab.click(css("#start"))
  wait(500ms)
}

// Waits for the pack that's swimming to land, and returns its names from the top lane down.
pub fn await_pack(tab: BrowserTab) -> List<Text> {
  expect becomes_true(8s, () => tab.count(css(".lane")) > 0)
  tab.texts(css(".lane .name"))
}

pub fn call(tab: BrowserTab, names: [Text]) {
  for name in names { tab.click("Call {name}") }
}

// Calls the race's last `count` packs, each from the top lane down.
pub fn call_packs(tab: BrowserTab, count: Int) {
  for number in 1..=count {
    call(tab, await_pack(tab))
    tab.click(if number < count { "Next pack" } else { "Develop the photo" })
  }
}

// Starts the heat that's lined up, picks its upper lane, and hands that in.
pub fn judge_heat(tab: BrowserTab, button: Str) {
  tab.click("Start the heat")
  call(tab, await_pack(tab)[..1])
  tab.click(button)
}

pub fn prompt(tab: BrowserTab) -> Text { tab.texts(css(".prompt p")).join("") }

// The page gets no frames for a moment.
pub fn stall(tab: BrowserTab) {
  tab.hide()
  wait(60ms)
  tab.show()
  wait(40ms)
}

// At 50 refreshes a second, each one shows the next frame, so a test can wait for an exact frame.
const refresh_rate = 50

pub fn count_frames(tab: BrowserTab) {
  tab.set_frame_rate(refresh_rate)
  wait(100ms)
}

// Call `count_frames` first.
pub fn wait_frames(count: Int) { wait(1s * count / refresh_rate) }
