// The page's state, and all that can change it.
import storage
import widgets/dialog
import ./rules/bias { Cue }
import ./rules/inquiry { Inquiry }
import ./rules/playback { Microseconds }
import ./rules/race { Change, Race }
import ./rules/session { Session }
import ./seeds { Seeds }

// Each tab has a session of its own, which outlasts a reload. It can change while the page is away,
// since the Back button revives an earlier visit just as it was left.
live saved = storage.slot(
  "session",
  Session(),
  from_text: Session.from_saved,
  area: :tab,
  on.outside_change: line_up_afresh(),
)

pub live judged = @saved.value

// The inquiry that's showing, if any.
var inquiry_cue: Cue? = none
pub live inquiry: Inquiry? = if @inquiry_cue is some(cue) { @judged.inquiry(cue) } else { none }

// What's on the river, which during an inquiry is one of its heats.
pub var current = next_race()

// The race on the river is the one that the page announces.
tested claim @judged.next_round() is none or @current.round == @judged.scorecards.size

// A heat on the river is one that its inquiry is still waiting for.
tested claim if @inquiry is some(held) and not held.is_finished() {
  any index in 0..36 { held.awaits(index, @current) }
}

// The judged race whose photos are showing, counting from 0.
pub var reviewed: Size? = none

// Once the session is over, the next race is a heat if one is due, or else the first of a new
// session.
fn next_race() -> Race {
  seed = Seeds.next()
  if @inquiry?.line_up(seed) is some(heat) { return heat }
  @judged.line_up(seed) else Session().line_up(seed) else panic("a new session has a race")
}

// Puts away any photos, and whatever was on the river, for the race or heat that's now due.
fn line_up_afresh() {
  @reviewed = none
  @current = next_race()
}

pub fn start() { @current.start() }

pub fn toggle_pause() { @current.toggle_pause() }

// A device that keeps dropping frames is given a lighter picture to draw.
var reruns = 0
pub live is_struggling = @reruns >= 2

pub fn rerun() {
  // The session is only changed through its storage, so this can't cost the judge anything.
  claim never uses Storage
  claim Session.rerun.calls.size + Inquiry.rerun.calls.size == 1

  if not @current.is_spoiled_by_pause() { @reruns += 1 }
  seed = Seeds.next()
  match copy @inquiry {
    some(held) => held.rerun(edit @current, seed)
    none => (copy @judged).rerun(edit @current, seed)
  }
}

pub fn refresh(gap: Microseconds) { @current.refresh(gap) }

pub fn time_paint(lag: Microseconds) { @current.time_paint(lag) }

pub fn change_call(change: Change) { @current.change_call(change) }

fn save_race(finished: Race) -> Bool { @saved.change(it => it.record(finished)) }

fn save_heat(cue: Cue, finished: Race) { @saved.change(it => it.record_heat(cue, finished)) }

pub fn hand_in() {
  if not @current.can_hand_in() { return }
  @current.hand_in()
  if @current.stage == :finished {
    if @inquiry?.cue is some(cue) {
      save_heat(cue, @current)
    } else if save_race(@current) {
      @reviewed = @current.round
    }

    @current = next_race()
  }
}

pub live is_swimming = @current.stage == :swimming
pub live is_paused = @current.stage == :paused

// A race that's under way can't be left, since its finish might then be cut in two unnoticed.
pub live is_racing = @current.stage is :swimming | :paused | :calling

pub fn open_review(index: Size) {
  if @is_racing { return }
  @inquiry_cue = none
  @reviewed = index
}

pub fn close_review() { @reviewed = none }

fn save_inquiry(cue: Cue, seed: u64) { @saved.change(it => it.open_inquiry(cue, seed)) }

// Shows the cue's inquiry, after drawing its duels if it's new.
pub fn open_inquiry(cue: Cue) {
  if @is_racing { return }
  save_inquiry(cue, Seeds.next())
  @inquiry_cue = cue
  line_up_afresh()
}

pub fn leave_inquiry() {
  if not @is_racing { @inquiry_cue = none }
}

fn clear_session() { @saved.set(Session()) }

pub action start_over() {
  skip if running

  lost = if @judged.next_round() is none {
    "races, photos and inquiries"
  } else {
    "races and photos"
  }

  detail = "This session's {lost} will be cleared."
  if await dialog.confirm("Start a new session?", detail: detail, accept: "New session") {
    clear_session()
    line_up_afresh()
  }
}
