// The twelve come to the bank in packs, which are small enough to hold in the eye.
import ./swimmer { Frame, Swimmer }

// By this many frames after the last touch, the whole pack is standing still on the bank.
const landing_time = 60

// The swimmers are in lane order, so listing them gives nothing away.
pub data Pack { swimmers: List<Swimmer> } where swimmers.size > 0

pub fn Pack.first_touch(self) -> Frame {
  claim every swimmer in @swimmers { result <= swimmer.finish }
  claim any swimmer in @swimmers { result == swimmer.finish }

  @swimmers.min_by(swimmer => swimmer.finish)?.finish else panic("a pack is never empty")
}

pub fn Pack.last_touch(self) -> Frame {
  claim every swimmer in @swimmers { result >= swimmer.finish }
  claim any swimmer in @swimmers { result == swimmer.finish }

  @swimmers.max_by(swimmer => swimmer.finish)?.finish else panic("a pack is never empty")
}

// The race holds on this frame while the judge calls the pack.
pub fn Pack.ashore(self) -> Frame { @last_touch() + landing_time }
