// The page's state, and all that can change it.
import random
import storage
import widgets/dialog
import ./rules/lineup { Round, rounds }
import ./rules/playback { Microseconds }
import ./rules/race { Change, Race }
import ./rules/session { Session }

// Each tab has a session of its own, which outlasts a reload.
live saved = storage.slot("session", Session(), from_text: Session.from_saved, area: :tab)
pub live judged = @saved.value

pub var current = draw_race(@judged.next_round() else rounds[0])

// The judged race whose photos are showing, counting from 0.
pub var reviewed: Size? = none

fn draw_race(round: Round) -> Race {
  var rng = random.new(Random.bytes(8).load_le64(0))
  Race(lineup.draw_race(round, edit rng))
}

// A rerun is a fresh draw too, so a glimpse of the spoiled finish neither helps nor misleads.
fn line_up() {
  if @judged.next_round() is some(round) { @current = draw_race(round) }
}

pub fn start() { @current.start() }

// A device that keeps dropping frames is given a lighter picture to draw.
var reruns = 0
pub live is_struggling = @reruns >= 2

pub fn rerun() {
  @reruns += 1
  line_up()
  start()
}

pub fn refresh(gap: Microseconds) { @current.refresh(gap) }

pub fn change_call(change: Change) { @current.change_call(change) }

pub fn hand_in() {
  if not @current.can_hand_in() { return }
  @current.hand_in()
  if @current.stage == :finished {
    finished = @current
    @saved.change(it => it.record(finished))
    @reviewed = @judged.scorecards.size - 1
    line_up()
  }
}

// A race that's under way can't be left, since its finish might then be cut in two unnoticed.
pub live is_racing = @current.stage is :swimming | :calling

pub fn open_review(index: Size) {
  if not @is_racing { @reviewed = index }
}

pub fn close_review() { @reviewed = none }

pub action start_over() {
  skip if running

  detail = "This session's races and photos will be cleared."
  if await dialog.confirm("Start a new session?", detail: detail, accept: "New session") {
    @saved.set(Session())
    @reviewed = none
    line_up()
  }
}
