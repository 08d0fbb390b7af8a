// Turns the screen's refreshes into race frames, at 60 a second if the screen can keep up. A gap is
// the time from one refresh to the next, in microseconds.
import ./swimmer { Frame }

const frame_time = 16_667

// A screen that's saving power refreshes 30 times a second. It shows a race at half speed.
const slowest_refresh = 33_333

// A refresh that comes this much too soon still shows the next frame, since clocks jitter.
const slack = 4_000

// A screen that's near 60 a second sets the pace itself, or else a frame would sometimes show
// twice.
const shortest_pacing_gap = 15_000

// The screen's rate is judged from this many of the latest gaps.
const remembered_gaps = 31

pub type Playback { pub readonly frame: Frame = 0, owed: Int = 0, gaps: List<Int> = [] }

pub fn Playback.new() -> Playback { Playback {} }

pub fn Playback.refresh(edit self, gap: Int) {
  // However late a refresh is, no frame is skipped.
  claim old @frame <= @frame <= old @frame + 1
  claim if gap >= frame_time { @frame == old @frame + 1 }

  @gaps.push(gap)
  if @gaps.size > remembered_gaps { _ = @gaps.remove(0) }

  @owed = if gap >= shortest_pacing_gap { frame_time } else { @owed + gap }
  if @owed >= frame_time - slack {
    @owed -= frame_time
    @frame += 1
  }
}

// A frame was dropped if a refresh took half as long again as a frame usually stays on this screen.
pub fn Playback.is_dropped(self, gap: Int) -> Bool {
  claim if gap >= 50_000 { result }
  claim if gap < 25_000 { not result }

  median = @gaps.sorted().get(@gaps.size / 2) else frame_time
  gap >= median.clamp(frame_time, slowest_refresh) * 3 / 2
}
