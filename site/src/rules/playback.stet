// Turns the screen's refreshes into race frames, at about 60 a second if the screen can keep up. A
// gap is the time from one refresh to the next.
import ./swimmer { Frame }

const frame_time = 16_667

// A screen that's saving power refreshes 30 times a second. It shows a race at half speed.
const slowest_refresh = 33_333

// A refresh that comes this much too soon still shows the next frame, since clocks jitter.
const slack = 4_000

// A frame isn't kept for another refresh if that could leave it up this long, which is a drop.
const overdue_time = 25_000

// This decides whether a frame that's shown early has to be made up for. A screen of 90 a second or
// more can do that, by holding later frames for longer. A slower one never could, so it's let off.
const slowest_paced_refresh = 11_111

// Any refresh may come 2 ms late, and a browser's clock blurs its time a little more.
const jitter = 2_200

// The screen's rate is judged from this many of the latest gaps. No finish has this many frames.
const remembered_gaps = 40

pub type Microseconds = Int where it >= 0

pub type Playback {
  pub readonly frame: Frame = 0,
  // How long that frame had been up at the latest refresh.
  pub readonly shown_for: Microseconds = 0,
  pub readonly gaps: List<Microseconds> = [],
  // The time that has passed and not yet been paid out in frames. Each refresh adds its gap, up to
  // a frame's worth, and each new frame takes a frame's worth off. It's negative if that was early.
  owed: Int = 0,
}
  claim @gaps.size <= remembered_gaps

pub fn Playback.new() -> Playback { Playback {} }

pub fn Playback.refresh(edit self, gap: Microseconds) {
  // However late a refresh is, no frame is skipped.
  claim old @frame <= @frame <= old @frame + 1
  claim if gap >= frame_time { @frame == old @frame + 1 }

  // A frame is timed from the refresh that first shows it.
  claim @shown_for == if @frame == old @frame { old @shown_for + gap } else { 0 }

  // If the next refresh is on time, playback won't have held a frame for 25 ms by itself.
  claim if @frame == old @frame { @shown_for + gap < 25_000 }

  // Nor will it if that refresh is 2 ms late, whichever screen these gaps have come from.
  claim every period: Int {
    if @frame == old @frame and could_come_from(@gaps, period) {
      @shown_for + period + 2_000 < 25_000
    }
  }

  spec all_gaps = old @gaps + [gap]
  claim @gaps == all_gaps[max(all_gaps.size - 40, 0)..]

  @hold(gap)
  @owed += min(gap, frame_time)
  is_due = @owed >= frame_time - slack
  longest_next_gap = max(gap, longest_period(@gaps) + jitter)
  if is_due or @shown_for + longest_next_gap >= overdue_time {
    most_ahead = if gap <= slowest_paced_refresh + jitter { frame_time } else { 0 }
    @owed = max(@owed - frame_time, -most_ahead)
    @frame += 1
    @shown_for = 0
  }
}

// The most that the screen can need for a refresh, up to the time that's too long in any case. One
// gap says little, but jitter cancels out over a run of them. Every run up to the latest gap sets a
// bound, so an earlier stall doesn't matter.
fn longest_period(gaps: [Microseconds]) -> Int {
  claim every period: Int {
    if could_come_from(gaps, period) { result >= min(period, overdue_time) }
  }

  var longest = overdue_time, run = 0
  for from in reverse 0..gaps.size {
    run += gaps[from]
    longest = min(longest, (run + jitter) / (gaps.size - from))
  }

  longest
}

// Whether the gaps fit a screen with this period, whose refreshes each come up to 2 ms late. It may
// have missed some too.
spec fn could_come_from(gaps: [Microseconds], period: Int) -> Bool {
  every from in 0..gaps.size { gaps[from..].sum() >= (gaps.size - from) * period - 2_000 }
}

// Times a refresh without moving the picture on. Nothing is owed for it, so no hurry follows.
pub fn Playback.hold(edit self, gap: Microseconds) {
  claim @frame == old @frame and @owed == old @owed
  claim @shown_for == old @shown_for + gap

  @gaps.push(gap)
  if @gaps.size > remembered_gaps { _ = @gaps.remove(0) }

  @shown_for += gap
}

// Whether a frame that stays up this long was dropped, as of a refresh that comes after `gap`. It
// was if that's half as long again as the screen needs. The quickest gap shows what the screen
// needs, since on one that stutters, most gaps may be late.
pub fn Playback.is_dropped(self, stay: Microseconds, gap: Microseconds) -> Bool {
  claim if stay >= 50_000 { result }
  claim if stay < 25_000 { not result }

  // A slow screen is excused if it's been seen to be steady.
  spec is_steady = every recent in @gaps + [gap] { 10 * stay <= 14 * recent }
  claim if not @gaps.is_empty() and is_steady and stay <= 49_000 { not result }

  quickest = min(@gaps.min() else frame_time, gap)
  stay >= quickest.clamp(frame_time, slowest_refresh) * 3 / 2
}

// Whether a frame was dropped by being painted this much longer after its refresh than the one
// before it was. That one then stayed up half as long again as the screen needs.
pub fn Playback.is_late(self, delay: Microseconds) -> Bool {
  claim if delay >= 17_000 { result }
  claim if delay <= 8_300 { not result }
  claim if 8_400 <= delay <= 16_600 and not @gaps.is_empty() {
    result == (any recent in @gaps { 2 * delay >= recent })
  }

  quickest = @gaps.min() else frame_time
  delay >= quickest.clamp(frame_time, slowest_refresh).ceil_div(2)
}
