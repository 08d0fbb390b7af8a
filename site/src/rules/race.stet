// A race that's under way. Each pack swims in and is called, until all twelve have a place.
// The claims on Race also cover its methods in race/.
import ./animals { Animal }
import ./call { Call, Entry }
import ./pack { Pack }
import ./playback { Microseconds, Playback }
import ./swimmer { Frame }

part race/timing, race/pausing, race/calling

// A pack's finish runs from a little before its first touch to a little after its last.
const frames_before_finish = 10
const frames_after_finish = 3

// A race is spoiled by a dropped frame at a finish.
pub type Stage = ready | swimming | paused | calling | spoiled | finished

pub type Race {
  // Which of a session's races it was drawn as, counting from 0. An inquiry's heat comes after
  // them.
  pub readonly round: Size,
  pub readonly packs: List<Pack>,
  pub readonly stage: Stage = :ready,
  pub readonly playback: Playback = Playback(),
  // The longest that a frame of this pack's finish has stayed up.
  pub readonly longest_stay: Microseconds = 0,
  // How long after its refresh the frame that's showing was first painted.
  pub readonly paint_lag: Microseconds = 0,
  // The frame of the latest pause.
  paused_on: Frame? = none,
  // The calls that have been handed in, and then the one that's being made.
  pub readonly calls: List<Call> = [],
  pub readonly call: Call = Call(),
}
  claim @calls.size <= @packs.size
  claim (@stage == :finished) == (@calls.size == @packs.size)
  // A call that's been handed in places everyone in its pack.
  claim every i in 0..@calls.size { places_everyone(@calls[i], @packs[i]) }
  // No call has an animal from another pack.
  claim every i in 0..@calls.size { keeps_to(@calls[i], @packs[i]) }
  claim if @stage == :finished {
    @call.entries.is_empty()
  } else {
    keeps_to(@call, @packs[@calls.size])
  }
  claim @stage == :spoiled or @longest_stay < 50_000
  // However a pack came to be called, all of its finish has been shown.
  claim if @stage == :calling { is_after_finish(@packs[@calls.size], @playback.frame) }
  // No pause holds a pack still between the end of its finish and the bank.
  claim if @stage == :paused { not is_after_finish(@packs[@calls.size], @playback.frame) }
  // Only the timing of its frames can spoil a race.
  claim every method except [refresh, time_paint] {
    (@stage == :spoiled) == (old @stage == :spoiled)
  }
  // Nothing changes the round or frames of a race once it's drawn, or a call once it's handed in.
  claim every method { @round == old @round and @packs == old @packs }
  claim every method except [hand_in] { @calls == old @calls }
  // A spoiled race stays spoiled, and only a refresh that's been timed moves the picture on.
  claim every method {
    if old @stage == :spoiled { identical(self, old self) }
  }
  claim every method except [refresh] {
    @playback == old @playback and @longest_stay == old @longest_stay
  }
  claim every method except [time_paint] { @paint_lag == old @paint_lag }
  // During a pause, nobody moves and nobody is picked. Only the judge starts or ends one.
  claim every method {
    if old @stage == :paused {
      @playback.frame == old @playback.frame and @call == old @call
    }
  }
  claim every method except [toggle_pause] { (@stage == :paused) == (old @stage == :paused) }

pub fn Race.new(round: Size, take packs: List<Pack>) -> Race {
  require packs.size > 0

  Race { round, packs }
}

// The pack that's swimming in or being called, or the last one once the race is over.
pub fn Race.pack(self) -> read Pack { @packs[min(@calls.size, @packs.size - 1)] }

pub fn Race.start(edit self) {
  claim if old @stage != :ready { identical(self, old self) }

  if @stage == :ready { @stage = :swimming }
}

fn is_at_finish(pack: Pack, frame: Frame) -> Bool {
  // Every touch is covered, along with the frames on each side of it, and open water isn't.
  claim result == (not is_before_finish(pack, frame) and not is_after_finish(pack, frame))

  pack.first_touch() - frames_before_finish <= frame <= end_of_finish(pack)
}

fn end_of_finish(pack: Pack) -> Frame { pack.last_touch() + frames_after_finish }

// The claims say where a finish is by these two, which have their own numbers, so that a slip in
// the constants above can't change both.
pub spec fn is_before_finish(pack: Pack, frame: Frame) -> Bool {
  every swimmer in pack.swimmers { frame < swimmer.finish - 10 }
}

spec fn is_after_finish(pack: Pack, frame: Frame) -> Bool {
  every swimmer in pack.swimmers { frame > swimmer.finish + 3 }
}
