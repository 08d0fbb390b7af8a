// Moves a race on, a frame at a time, and spoils it if a frame of a finish is dropped.
part of race

// Call this at each refresh of the screen, with the time since the one before.
pub fn Race.refresh(edit self, gap: Microseconds) {
  spec was_swimming = old @stage == :swimming
  spec was_finishing = old is_at_finish(@pack(), @playback.frame)
  spec longest = old max(@longest_stay, @playback.shown_for + gap)
  claim if old @stage is not :swimming | :paused { identical(self, old self) }

  // A frame is timed through a pause, so a finish can't be stepped through unnoticed.
  claim if old @stage == :paused {
    identical(self, Race { ..old self, playback: @playback })
      and @playback.shown_for == old @playback.shown_for + gap
  }

  claim if was_swimming {
    @longest_stay == if was_finishing { longest } else { 0 }
  }

  claim if was_swimming {
    (@stage == :spoiled) == (was_finishing and (old @playback).is_dropped(@longest_stay, gap))
  }

  // Playback is given each gap once, so no frame is skipped or goes untimed.
  claim old @playback.frame <= @playback.frame <= old @playback.frame + 1
  claim if was_swimming and @stage != :spoiled {
    is_held = @playback.frame == old @playback.frame
    @playback.gaps.last() == gap
      and @playback.shown_for == if is_held { old @playback.shown_for + gap } else { 0 }
  }

  // Nobody is marked on a finish that stood still for 25 ms, on a screen that can do much better.
  claim if was_swimming and was_finishing and @stage != :spoiled and longest >= 25_000 {
    every recent in old @playback.gaps + [gap] { 2 * longest < 3 * recent }
  }

  if @stage == :paused { @playback.hold(gap) }
  if @stage != :swimming { return }
  is_finishing = is_at_finish(@pack(), @playback.frame)
  @longest_stay = if is_finishing { max(@longest_stay, @playback.shown_for + gap) } else { 0 }
  if @playback.is_dropped(@longest_stay, gap) {
    @stage = :spoiled
    return
  }

  @playback.refresh(gap)
  if @playback.frame >= @pack().ashore() { @stage = :calling }
}

// Call this after each paint, with the time since its refresh. A busy page is told when a refresh
// was due, and not when it got to it, so the gaps can be perfect while the picture stalls.
pub fn Race.time_paint(edit self, lag: Microseconds) {
  spec is_new_frame = old @stage == :swimming and old @playback.shown_for == 0
  spec is_late = lag > old @paint_lag and (old @playback).is_late(lag - old @paint_lag)
  claim if not is_new_frame { identical(self, old self) }
  claim if is_new_frame { @paint_lag == lag }
  claim if is_new_frame {
    @stage == if is_late and is_at_finish(@pack(), @playback.frame) { :spoiled } else { :swimming }
  }

  // Nobody is marked on a touch that was painted a whole frame late.
  claim if is_new_frame and lag >= old @paint_lag + 17_000 and @stage != :spoiled {
    every swimmer in @pack().swimmers { swimmer.finish != @playback.frame }
  }

  if @stage != :swimming or @playback.shown_for > 0 { return }
  delay = max(lag - @paint_lag, 0)
  @paint_lag = lag
  if is_at_finish(@pack(), @playback.frame) and @playback.is_late(delay) { @stage = :spoiled }
}
