// Pausing a pack, and carrying on. What a whole pause can cost is in ../proofs/pauses.stet.
part of race

// Once a finish is over, a still picture would give its order away.
pub fn Race.can_toggle_pause(self) -> Bool {
  @stage is :swimming | :paused and @playback.frame <= end_of_finish(@pack())
}

// Pauses a pack that's swimming, or carries on with one that's paused.
pub fn Race.toggle_pause(edit self) {
  spec is_over = old is_after_finish(@pack(), @playback.frame)
  claim identical(self, Race { ..old self, stage: @stage, paused_on: @paused_on })
  claim @stage == match old @stage {
    :swimming if not is_over => :paused
    :paused => :swimming
    else => old @stage
  }

  if not @can_toggle_pause() { return }
  @stage = if @stage == :paused { :swimming } else { :paused }
  @paused_on = @playback.frame
}

// Whether the frame that was dropped is one that the judge paused on, so the device isn't at fault.
pub fn Race.is_spoiled_by_pause(self) -> Bool {
  @stage == :spoiled and @paused_on == @playback.frame
}
