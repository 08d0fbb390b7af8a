// A closer look at one cue. Each of its 36 heats has room for one pick, so none can count twice.
import json { Json }
import random
import ./bias { Cue }
import ./duel { Duel, Side, duel_count, is_fair_draw }
import ./lineup { rounds }
import ./matchmaking { draw_duels }
import ./pack { Pack }
import ./race { Race }

pub const heat_count = 2 * duel_count

pub type Inquiry {
  pub readonly cue: Cue,
  pub readonly duels: List<Duel>,
  // Each duel has two: for the heat that the suspect wins, and then the one that the rival wins. A
  // heat that's still to swim has none.
  pub readonly picks: List<Side?>,
} where is_fair_draw(cue, duels) and picks.size == heat_count
  // Nothing changes the duels once they're drawn, or a pick once it's handed in.
  claim every method { @cue == old @cue and @duels == old @duels }
  claim every method {
    every i, pick in old @picks { pick is none or @picks[i] == pick }
  }

pub Inquiry is Json

pub fn Inquiry.new(cue: Cue, seed: u64) -> Inquiry {
  claim result.cue == cue and every pick in result.picks { pick is none }

  var rng = random.new(seed)
  Inquiry { cue, duels: draw_duels(cue, edit rng), picks: List.filled(heat_count, none) }
}

pub data Heat { duel: Duel, winner: Side }

pub fn Heat.pack(self) -> Pack { @duel.heat(@winner) }

// The heat that `picks[index]` is for. That says nothing about when it's swum.
pub fn Inquiry.heat(self, index: Size) -> Heat {
  Heat { duel: @duels[index / 2], winner: if index % 2 == 0 { :suspect } else { :rival } }
}

pub fn Inquiry.handed_in(self) -> Int { @picks.count(pick => pick is not none) }

pub fn Inquiry.is_finished(self) -> Bool { @picks.all(pick => pick is not none) }

fn Inquiry.still_to_swim(self) -> List<Int> {
  claim every index: Int {
    result.has(index) == (0 <= index < 36 and @picks[index] is none)
  }

  List.filled_by(heat_count, index => index).filter(index => @picks[index] is none)
}

// Draws one of the heats that are still to swim, as a race of one pack. Its round comes after the
// last, so it can't be recorded as one of the six.
pub fn Inquiry.line_up(self, seed: u64) -> Race? {
  claim (result is none) == @is_finished()
  claim if result is some(race) { race.stage == :ready and is_fresh_heat(race, self) }

  var rng = random.new(seed)
  index = try rng.choice(@still_to_swim())
  Race(rounds.size, [@heat(index).pack()])
}

// A spoiled heat is still to swim, so it may be drawn again now, or any time later.
pub fn Inquiry.rerun(self, edit race: Race, seed: u64) {
  claim if old race.stage == :spoiled and not @is_finished() {
    race.stage == :swimming and is_fresh_heat(race, self)
  } else {
    identical(race, old race)
  }

  if race.stage != :spoiled { return }
  race = @line_up(seed) else return
  race.start()
}

spec fn is_fresh_heat(race: Race, inquiry: Inquiry) -> Bool {
  race.round == 6
    and race.playback.frame == 0
    and race.call.entries.is_empty()
    and any index in 0..36 { inquiry.awaits(index, race) }
}

// Whether the race is this heat, and it's still to swim.
pub fn Inquiry.awaits(self, index: Size, race: Race) -> Bool {
  spec winner = if index % 2 == 0 { Side.suspect } else { Side.rival }
  claim result == (@picks[index] is none and race.packs == [@duels[index / 2].heat(winner)])

  @picks[index] is none and race.packs == [@heat(index).pack()]
}

// Returns whether the heat counted. One from a page that the Back button has revived may have been
// handed in since, or be from another session's inquiry.
pub fn Inquiry.record(edit self, race: Race) -> ignorable Bool {
  spec before = old self
  claim result == (race.stage == :finished and any index in 0..36 { before.awaits(index, race) })
  claim if not result { identical(self, before) }

  // Just that heat gains a pick, which is the animal that the judge put first.
  claim if result {
    any index in 0..36 {
      before.awaits(index, race)
        and @picks[index] is some(pick)
        and before.duels[index / 2].swimmer(pick, pick).animal == race.calls[0].entries[0].animal
        and every other in 0..36 { other == index or @picks[other] == before.picks[other] }
    }
  }

  if race.stage != :finished { return false }
  for index in 0..heat_count {
    if not @awaits(index, race) { continue }
    is_suspect = race.calls[0].entries[0].animal == @heat(index).duel.suspect.animal
    @picks[index] = if is_suspect { Side.suspect } else { Side.rival }
    return true
  }

  false
}
