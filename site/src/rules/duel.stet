// A duel sets a suspect, which has more of a cue, against a rival, which has less. It's swum as two
// heats, so that each of them wins once.
import json { Json }
import ./animals { Animal }
import ./bias { Cue }
import ./lineup { cruise_frames, sprint_frames }
import ./pack { Pack }
import ./swimmer { Lane, Pace, Swimmer }

pub const duel_count = 18
pub const margins: List<Margin> = [5, 3, 1]

// At each margin, the suspect has the upper lane in this many duels, and the lower in as many.
pub const duels_each_way = 3

const most_duels_for_an_animal = 5

pub type Margin = Int where it is 1 | 3 | 5

pub type Side = suspect | rival
pub Side is Json

// All that a swimmer keeps from one of its heats to the other.
pub data Entrant { animal: Animal, lane: Lane, pace: Pace, lunge: u16 = 0, splashes: Bool = false }
pub Entrant is Json

pub data Duel { suspect: Entrant, rival: Entrant, margin: Margin }
pub Duel is Json

// One side, as it swims in the heat that `winner` wins.
pub fn Duel.swimmer(self, side: Side, winner: Side) -> Swimmer {
  Entrant { animal, lane, pace, lunge, splashes } = if side == :suspect { @suspect } else { @rival }
  finish = cruise_frames + sprint_frames + if side == winner { 0 } else { @margin }
  Swimmer { animal, lane, finish, sprint_from: cruise_frames, pace, lunge, splashes }
}

pub fn Duel.heat(self, winner: Side) -> Pack {
  // That side's animal really does touch before the other's.
  spec ahead = if winner == :suspect { @suspect.animal } else { @rival.animal }
  spec behind = if winner == :suspect { @rival.animal } else { @suspect.animal }
  claim any a in result.swimmers {
    any b in result.swimmers {
      a.animal == ahead and b.animal == behind and a.finish < b.finish
    }
  }

  (suspect, rival) = (@swimmer(:suspect, winner), @swimmer(:rival, winner))
  Pack { swimmers: if @upper() == :suspect { [suspect, rival] } else { [rival, suspect] } }
}

// A duel's two heats are the same, except that the two swap their finishing frames.
pub proof fn heats_differ_only_in_the_winner(duel: Duel) {
  spec won = duel.heat(:suspect).swimmers
  spec lost = duel.heat(:rival).swimmers
  claim won.size == 2 and lost.size == 2
  claim (won[0].finish - won[1].finish).abs() == duel.margin
  claim lost[0] == Swimmer { ..won[0], finish: won[1].finish }
  claim lost[1] == Swimmer { ..won[1], finish: won[0].finish }
}

pub fn Duel.upper(self) -> Side {
  if @suspect.lane < @rival.lane { :suspect } else { :rival }
}

// Whether these could be the duels of an inquiry into the cue.
pub fn is_fair_draw(cue: Cue, duels: [Duel]) -> Bool {
  duels.size == duel_count
    and duels.all(duel => duel.tests_only(cue))
    and margins.all(margin => Side.all.all(side => {
      duels.count(duel => duel.margin == margin and duel.upper() == side) == duels_each_way
    }))
    and Animal.all.all(animal => duels.count(duel => duel.has(animal)) <= most_duels_for_an_animal)
}

pub fn Duel.has(self, animal: Animal) -> Bool {
  @suspect.animal == animal or @rival.animal == animal
}

pub fn Duel.tests_only(self, cue: Cue) -> Bool {
  (suspect, rival) = (@swimmer(:suspect, :suspect), @swimmer(:rival, :suspect))

  // A medium animal, or a lane of the middle band, is neither a suspect nor a rival.
  contrast = if cue is :size | :lane { 2 } else { 1 }
  cue.amount(suspect) - cue.amount(rival) == contrast
    and Cue.all.all(other => other == cue or other.amount(suspect) == other.amount(rival))
    and suspect.leaps() == (cue == :leap)
    and suspect.splashes == (cue == :splash)
    and suspect.animal != rival.animal
    and suspect.lane != rival.lane
}
