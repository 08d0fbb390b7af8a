// A race that's under way. Each pack swims in and is called, until all twelve have a place.
import ./animals { Animal }
import ./call { Call, Entry }
import ./pack { Pack }
import ./playback { Microseconds, Playback }
import ./swimmer { Frame, Swimmer }

// A pack's finish runs from a little before its first touch to a little after its last.
const frames_before_finish = 10
const frames_after_finish = 3

// A race is spoiled by a dropped frame at a finish.
pub type Stage = ready | swimming | paused | calling | spoiled | finished

pub type Race {
  // Which of a session's races it was drawn as, counting from 0. An inquiry's heat comes after
  // them.
  pub readonly round: Size,
  pub readonly packs: List<Pack>,
  pub readonly stage: Stage = :ready,
  pub readonly playback: Playback = Playback(),
  // The longest that a frame of this pack's finish has stayed up.
  pub readonly longest_stay: Microseconds = 0,
  // How long after its refresh the frame that's showing was first painted.
  pub readonly paint_lag: Microseconds = 0,
  // The frame of the latest pause.
  paused_on: Frame? = none,
  // The calls that have been handed in, and then the one that's being made.
  pub readonly calls: List<Call> = [],
  pub readonly call: Call = Call(),
}
  claim @calls.size <= @packs.size
  claim (@stage == :finished) == (@calls.size == @packs.size)
  // A call that's been handed in places everyone in its pack.
  claim every i in 0..@calls.size { places_everyone(@calls[i], @packs[i]) }
  // No call has an animal from another pack.
  claim every i in 0..@calls.size { keeps_to(@calls[i], @packs[i]) }
  claim if @stage == :finished {
    @call.entries.is_empty()
  } else {
    keeps_to(@call, @packs[@calls.size])
  }
  claim @stage == :spoiled or @longest_stay < 50_000
  // However a pack came to be called, all of its finish has been shown.
  claim if @stage == :calling {
    every swimmer in @packs[@calls.size].swimmers { @playback.frame > swimmer.finish + 3 }
  }
  // No pause holds a pack still between the end of its finish and the bank.
  claim if @stage == :paused {
    any swimmer in @packs[@calls.size].swimmers { @playback.frame <= swimmer.finish + 3 }
  }
  // Only the timing of its frames can spoil a race.
  claim every method except [refresh, time_paint] {
    (@stage == :spoiled) == (old @stage == :spoiled)
  }
  // Nothing changes the round or frames of a race once it's drawn, or a call once it's handed in.
  claim every method { @round == old @round and @packs == old @packs }
  claim every method except [hand_in] { @calls == old @calls }
  // A spoiled race stays spoiled, and only a refresh that's been timed moves the picture on.
  claim every method {
    if old @stage == :spoiled { identical(self, old self) }
  }
  claim every method except [refresh] {
    @playback == old @playback and @longest_stay == old @longest_stay
  }
  claim every method except [time_paint] { @paint_lag == old @paint_lag }
  // During a pause, nobody moves and nobody is picked. Only the judge starts or ends one.
  claim every method {
    if old @stage == :paused {
      @playback.frame == old @playback.frame and @call == old @call
    }
  }
  claim every method except [toggle_pause] { (@stage == :paused) == (old @stage == :paused) }

fn places_everyone(call: Call, pack: Pack) -> Bool {
  pack.swimmers.all(swimmer => call.has(swimmer.animal))
}

spec fn keeps_to(call: Call, pack: Pack) -> Bool {
  every entry in call.entries {
    any swimmer in pack.swimmers { swimmer.animal == entry.animal }
  }
}

pub fn Race.new(round: Size, take packs: List<Pack>) -> Race {
  require packs.size > 0

  Race { round, packs }
}

// The pack that's swimming in or being called, or the last one once the race is over.
pub fn Race.pack(self) -> read Pack { @packs[min(@calls.size, @packs.size - 1)] }

pub fn Race.start(edit self) {
  claim if old @stage != :ready { identical(self, old self) }

  if @stage == :ready { @stage = :swimming }
}

// Once a finish is over, a still picture would give its order away.
pub fn Race.can_toggle_pause(self) -> Bool {
  @stage is :swimming | :paused and @playback.frame <= end_of_finish(@pack())
}

// Pauses a pack that's swimming, or carries on with one that's paused.
pub fn Race.toggle_pause(edit self) {
  spec is_over = every swimmer in (old @pack()).swimmers {
    old @playback.frame > swimmer.finish + 3
  }

  claim identical(self, Race { ..old self, stage: @stage, paused_on: @paused_on })
  claim @stage == match old @stage {
    :swimming if not is_over => :paused
    :paused => :swimming
    else => old @stage
  }

  if not @can_toggle_pause() { return }
  @stage = if @stage == :paused { :swimming } else { :paused }
  @paused_on = @playback.frame
}

// Whether the frame that was dropped is one that the judge paused on, so the device isn't at fault.
pub fn Race.is_spoiled_by_pause(self) -> Bool {
  @stage == :spoiled and @paused_on == @playback.frame
}

// Call this at each refresh of the screen, with the time since the one before.
pub fn Race.refresh(edit self, gap: Microseconds) {
  spec was_swimming = old @stage == :swimming
  spec was_finishing = old is_at_finish(@pack(), @playback.frame)
  spec longest = old max(@longest_stay, @playback.shown_for + gap)
  claim if old @stage is not :swimming | :paused { identical(self, old self) }

  // A frame is timed through a pause, so a finish can't be stepped through unnoticed.
  claim if old @stage == :paused {
    identical(self, Race { ..old self, playback: @playback })
      and @playback.shown_for == old @playback.shown_for + gap
  }

  claim if was_swimming {
    @longest_stay == if was_finishing { longest } else { 0 }
  }

  claim if was_swimming {
    (@stage == :spoiled) == (was_finishing and (old @playback).is_dropped(@longest_stay, gap))
  }

  // Playback is given each gap once, so no frame is skipped or goes untimed.
  claim old @playback.frame <= @playback.frame <= old @playback.frame + 1
  claim if was_swimming and @stage != :spoiled {
    is_held = @playback.frame == old @playback.frame
    @playback.gaps.last() == gap
      and @playback.shown_for == if is_held { old @playback.shown_for + gap } else { 0 }
  }

  // A pack isn't called until all of its finish has been shown.
  claim if was_swimming and @stage is :calling | :finished {
    every swimmer in (old @pack()).swimmers { @playback.frame > swimmer.finish + 3 }
  }

  // Nobody is marked on a finish that stood still for 25 ms, on a screen that can do much better.
  claim if was_swimming and was_finishing and @stage != :spoiled and longest >= 25_000 {
    every recent in old @playback.gaps + [gap] { 2 * longest < 3 * recent }
  }

  if @stage == :paused { @playback.hold(gap) }
  if @stage != :swimming { return }
  is_finishing = is_at_finish(@pack(), @playback.frame)
  @longest_stay = if is_finishing { max(@longest_stay, @playback.shown_for + gap) } else { 0 }
  if @playback.is_dropped(@longest_stay, gap) {
    @stage = :spoiled
    return
  }

  @playback.refresh(gap)
  if @playback.frame >= @pack().ashore() { @stage = :calling }
}

// Call this after each paint, with the time since its refresh. A busy page is told when a refresh
// was due, and not when it got to it, so the gaps can be perfect while the picture stalls.
pub fn Race.time_paint(edit self, lag: Microseconds) {
  spec is_new_frame = old @stage == :swimming and old @playback.shown_for == 0
  spec is_late = lag > old @paint_lag and (old @playback).is_late(lag - old @paint_lag)
  claim if not is_new_frame { identical(self, old self) }
  claim if is_new_frame { @paint_lag == lag }
  claim if is_new_frame {
    @stage == if is_late and is_at_finish(@pack(), @playback.frame) { :spoiled } else { :swimming }
  }

  // Nobody is marked on a touch that was painted a whole frame late.
  claim if is_new_frame and lag >= old @paint_lag + 17_000 and @stage != :spoiled {
    every swimmer in @pack().swimmers { swimmer.finish != @playback.frame }
  }

  if @stage != :swimming or @playback.shown_for > 0 { return }
  delay = max(lag - @paint_lag, 0)
  @paint_lag = lag
  if is_at_finish(@pack(), @playback.frame) and @playback.is_late(delay) { @stage = :spoiled }
}

// The judge pauses, is away for a while, and carries on. Then the screen refreshes. This is here
// for its claims.
pub fn after_pause(race: Race, away: Microseconds, gap: Microseconds) -> Race {
  require race.stage == :swimming and race.can_toggle_pause()
  spec frame = race.playback.frame

  // The judge misses no frame, and loses no call.
  claim frame <= result.playback.frame <= frame + 1
  claim result.packs == race.packs and result.calls == race.calls

  // A pause before a finish never costs them the race.
  spec is_before = every swimmer in race.pack().swimmers { frame < swimmer.finish - 10 }
  claim if is_before { result.stage == :swimming }

  // Nobody is marked on a finish that they stopped to look at.
  claim if away >= 50_000 and not is_before { result.is_spoiled_by_pause() }

  var later = race
  later.toggle_pause()
  later.refresh(away)
  later.toggle_pause()
  later.refresh(gap)
  later
}

fn is_at_finish(pack: Pack, frame: Frame) -> Bool {
  // Every touch is covered, along with the frames on each side of it.
  claim every swimmer in pack.swimmers {
    if swimmer.finish - 10 <= frame <= swimmer.finish + 3 { result }
  }

  // Open water isn't.
  claim if every swimmer in pack.swimmers { frame < swimmer.finish - 10 } { not result }
  claim if every swimmer in pack.swimmers { frame > swimmer.finish + 3 } { not result }

  pack.first_touch() - frames_before_finish <= frame <= end_of_finish(pack)
}

fn end_of_finish(pack: Pack) -> Frame { pack.last_touch() + frames_after_finish }

pub type Change = pick(Animal) | pick_winner(Animal) | toggle_tie(Animal) | move(Animal, Size)

// Picking an animal that's already been called takes it back.
pub fn Race.change_call(edit self, change: Change) {
  claim identical(self, Race { ..old self, call: @call })
  claim if change is :pick(animal) and @stage == :calling and not (old @call).has(animal) {
    is_in_pack = @pack().swimmers.any(it => it.animal == animal)
    @call.entries == old @call.entries + if is_in_pack { [Entry { animal }] } else { [] }
  }

  claim if change is :pick_winner(animal) and @stage == :calling {
    if old @call.winner() == animal {
      @call.winner() is none
    } else if @pack().swimmers.any(it => it.animal == animal) {
      @call.winner() == animal and @can_hand_in()
    }
  }

  if @stage != :calling { return }
  match change {
    :pick(animal) if @call.has(animal) => @call.remove(animal)
    :pick(animal) => if @pack().swimmers.any(it => it.animal == animal) { @call.add(animal) }
    :pick_winner(animal) if @call.winner() == animal => @call = Call()
    :pick_winner(animal) => if led_by(animal, @pack()) is some(call) { @call = call }
    :toggle_tie(animal) => @call.toggle_tie(animal)
    :move(animal, index) => @call.move(animal, index)
  }
}

// A heat has only two, so its winner is the whole call. Returns none if it isn't in the pack.
fn led_by(winner: Animal, pack: Pack) -> Call? {
  if not pack.swimmers.any(it => it.animal == winner) { return none }
  var call = Call()
  call.add(winner)
  for swimmer in pack.swimmers { call.add(swimmer.animal) }
  call
}

pub fn Race.called_count(self) -> Int { @calls.sum(call => call.entries.size) + @call.entries.size }

// The place that the judge has given an animal so far, out of the twelve.
pub fn Race.place_of(self, animal: Animal) -> Int? {
  claim every i, call in @calls + [@call] {
    if call.place_of(animal) is some(place) and @calls[..i].all(it => not it.has(animal)) {
      result == some(@calls[..i].sum(it => it.entries.size) + place)
    }
  }

  var ahead = 0
  for call in @calls {
    if call.place_of(animal) is some(place) { return ahead + place }
    ahead += call.entries.size
  }

  ahead + (try @call.place_of(animal))
}

// The place that's shown for an animal is its place in its pack, after all of the earlier packs.
pub proof fn places_carry_on(race: Race, i: Size, swimmer: Swimmer) {
  require has_no_repeats(race.packs)
  require i < race.calls.size and race.packs[i].swimmers.has(swimmer)
  claim race.calls[i].place_of(swimmer.animal) is some(place)
    and race.place_of(swimmer.animal) == some(race.packs[..i].sum(it => it.swimmers.size) + place)

  prove every j in 0..i { race.calls[j].entries.size == race.packs[j].swimmers.size } by {
    call_fits_pack(race.calls[j], race.packs[j])
  }
}

// No animal swims twice.
pub spec fn has_no_repeats(packs: [Pack]) -> Bool {
  every i, pack in packs {
    pack.swimmers.all_distinct(it => it.animal) and every j in 0..i {
      every a in packs[j].swimmers {
        every b in pack.swimmers { a.animal != b.animal }
      }
    }
  }
}

proof fn call_fits_pack(call: Call, pack: Pack) {
  require places_everyone(call, pack) and keeps_to(call, pack)
  require pack.swimmers.all_distinct(it => it.animal)
  claim call.entries.size == pack.swimmers.size

  pigeonhole(call.entries, it => it.animal, pack.swimmers.map(it => it.animal))
  pigeonhole(pack.swimmers, it => it.animal, call.entries.map(it => it.animal))
}

pub fn Race.can_hand_in(self) -> Bool { @stage == :calling and places_everyone(@call, @pack()) }

pub fn Race.hand_in(edit self) {
  claim if old @stage != :calling { identical(self, old self) }
  claim if old @can_hand_in() {
    @calls == old @calls + [old @call] and @call.entries.is_empty()
  } else {
    identical(self, old self)
  }

  if not @can_hand_in() { return }
  @calls.push(replace(edit @call, Call()))
  @stage = if @calls.size == @packs.size { :finished } else { :swimming }
}
