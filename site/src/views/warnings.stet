// Stet's own notices, such as that a save has failed. Unless the page gives them a place, they
// float over the foot of the window, and so over the river.
import browser
import notices { Notices }
import ../game

pub view Warnings() {
  // A race scrolls the warning out of sight, so it's brought back whenever another save fails.
  task repeat_warning {
    run while not notices.all.is_empty()
    restart on game.judged

    await next_draw()
    if document.query_selector(".notices") is some(area) { area.scroll_into_view(block: :nearest) }
  }

  <Notices class="notices"/>
  <Notices status class="notices"/>
}
