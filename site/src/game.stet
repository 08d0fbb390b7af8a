// The page's state, and all that can change it.
import storage
import widgets/dialog
import ./rules/playback { Microseconds }
import ./rules/race { Change, Race }
import ./rules/session { Session }
import ./seeds { Seeds }

// Each tab has a session of its own, which outlasts a reload. It can change while the page is away,
// since the Back button revives an earlier visit just as it was left.
live saved = storage.slot(
  "session",
  Session(),
  from_text: Session.from_saved,
  area: :tab,
  on.outside_change: follow_session(),
)

pub live judged = @saved.value

pub var current = next_race()

// The race on the river is the one that the page announces.
tested claim @judged.next_round() is none or @current.round == @judged.scorecards.size

// The judged race whose photos are showing, counting from 0.
pub var reviewed: Size? = none

// Once the session is over, the next race is the first of a new one.
fn next_race() -> Race {
  seed = Seeds.next()
  @judged.line_up(seed) else Session().line_up(seed) else panic("a new session has a race")
}

fn follow_session() {
  @reviewed = none
  @current = next_race()
}

pub fn start() { @current.start() }

// A device that keeps dropping frames is given a lighter picture to draw.
var reruns = 0
pub live is_struggling = @reruns >= 2

pub fn rerun() {
  // The session is only changed through its storage, so this can't cost the judge anything.
  claim never uses Storage
  claim Session.rerun.calls.size == 1

  @reruns += 1
  so_far = copy @judged
  so_far.rerun(edit @current, Seeds.next())
}

pub fn refresh(gap: Microseconds) { @current.refresh(gap) }

pub fn time_paint(lag: Microseconds) { @current.time_paint(lag) }

pub fn change_call(change: Change) { @current.change_call(change) }

fn save_race(finished: Race) -> Bool { @saved.change(it => it.record(finished)) }

pub fn hand_in() {
  if not @current.can_hand_in() { return }
  @current.hand_in()
  if @current.stage == :finished {
    if save_race(@current) { @reviewed = @current.round }
    @current = next_race()
  }
}

// A race that's under way can't be left, since its finish might then be cut in two unnoticed.
pub live is_racing = @current.stage is :swimming | :calling

pub fn open_review(index: Size) {
  if not @is_racing { @reviewed = index }
}

pub fn close_review() { @reviewed = none }

fn clear_session() { @saved.set(Session()) }

pub action start_over() {
  skip if running

  detail = "This session's races and photos will be cleared."
  if await dialog.confirm("Start a new session?", detail: detail, accept: "New session") {
    clear_session()
    follow_session()
  }
}
