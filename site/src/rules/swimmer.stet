// One animal's part in a race, and where its nose is on each frame. Distances are whole hundredths
// of a pixel, so that no rounding can move a touch to another frame.
import json { Json }
import ./animals { Animal }

pub const lane_count = 12

// These are distances covered in one frame.
pub const slowest_pace = 260
pub const fastest_pace = 340
const cruising_pace = 55

// A leap adds its speed for this many frames, up to the touch.
pub const takeoff_frames = 20

// Everyone stops this far past the line, so where they stand says nothing about who came first.
pub const resting_distance = 15_000

pub type Frame = Int where it >= 0
pub type Lane = Int where 1 <= it <= lane_count
pub type Pace = Int where slowest_pace <= it <= fastest_pace

pub data Swimmer {
  key animal: Animal,
  lane: Lane,
  // The frame on which its nose touches the line.
  finish: Frame,
  // It cruises until this frame, and then sprints at its own pace.
  sprint_from: Frame = 0,
  pace: Pace = 300,
  // What a leap adds to its pace, or 0 if it swims all the way.
  lunge: u16 = 0,
  splashes: Bool = false,
} where sprint_from < finish

pub Swimmer is Json

pub fn Swimmer.leaps(self) -> Bool { @lunge > 0 }

// How far the nose is short of the line, which is negative once it's past.
pub fn Swimmer.distance_to_line(self, frame: Frame) -> Int {
  claim if frame < @finish { result >= slowest_pace }
  claim if frame == @finish { result == 0 }
  claim if frame > @finish { result < 0 }

  cruise = max(@sprint_from - frame, 0) * cruising_pace
  sprint = (@finish - max(frame, @sprint_from)) * @pace
  leap = (@finish - frame).clamp(0, takeoff_frames) * @lunge
  max(cruise + sprint + leap, -resting_distance)
}
