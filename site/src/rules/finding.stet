// What a finished inquiry shows. The suspect won 18 of the 36 heats, so a fair judge picks it about
// 18 times, however poor their eye.
import ./bias { Cue, Direction, Verdict }
import ./duel { Duel, Margin, Side, duel_count, margins }
import ./inquiry { Inquiry }
import ./proofs/one_animal { keeps_two_thirds_rule }
import ./scorecard { Pair, Ruling }

// The count may be this far from even before it's a lean.
const leeway = 4

// Each frame of sway wins the suspect about this many more picks.
const picks_per_frame = 3

pub data JudgedHeat { duel: Duel, winner: Side, pick: Side }

pub fn JudgedHeat.pair(self) -> Pair {
  claim result.is_right() == (@pick == @winner) and result.margin() == @duel.margin

  loser: Side = if @winner == :suspect { :rival } else { :suspect }
  Pair { earlier: @ruling(@winner), later: @ruling(loser) }
}

fn JudgedHeat.ruling(self, side: Side) -> Ruling {
  Ruling { swimmer: @duel.swimmer(side, @winner), called: if side == @pick { 1 } else { 2 } }
}

// Only `finding_of` makes one, so nothing below can be asked about an unfinished inquiry.
pub type Finding { pub readonly cue: Cue, pub readonly heats: List<JudgedHeat> }
  claim @heats.size == 36
  claim @heats.count(heat => heat.winner == :suspect) == 18
  claim every heat in @heats { heat.duel.tests_only(@cue) }

pub fn finding_of(held: Inquiry) -> Finding? {
  claim (result is not none) == (held.handed_in() == 36)

  // Each duel is there once as the suspect won it, and once as the rival did, with the judge's
  // pick.
  claim if result is some(found) {
    found.cue == held.cue and every i, drawn in held.duels {
      (won, lost) = (found.heats[2 * i], found.heats[2 * i + 1])
      won.duel == drawn
        and won.winner == :suspect
        and held.picks[2 * i] == won.pick
        and lost.duel == drawn
        and lost.winner == :rival
        and held.picks[2 * i + 1] == lost.pick
    }
  }

  var heats = List<JudgedHeat>()
  for index, pick in held.picks {
    invariant heats.count(heat => heat.winner == :suspect) == (index + 1) / 2

    heat = held.heat(index)
    heats.push(JudgedHeat { duel: heat.duel, winner: heat.winner, pick: try pick })
  }

  Finding { cue: held.cue, heats }
}

pub fn Finding.suspect_picks(self) -> Int { @heats.count(heat => heat.pick == :suspect) }

pub fn Finding.pairs(self) -> List<Pair> { @heats.map(heat => heat.pair()) }

pub fn Finding.verdict(self) -> Verdict {
  spec picked = @heats.count(heat => heat.pick == :suspect)
  spec way = if picked > 18 { Direction.more } else { Direction.less }
  claim if 14 <= picked <= 22 {
    result == :unclear
  } else {
    keeps_two_thirds_rule(result, @pairs(), @cue, way)
  }

  excess = @suspect_picks() - duel_count
  if excess.abs() <= leeway { return :unclear }
  @cue.apply_two_thirds_rule(@pairs(), if excess > 0 { :more } else { :less })
}

// This is in tenths of a frame, to the nearest.
pub fn Finding.sway(self) -> Int {
  spec distance = (@heats.count(heat => heat.pick == :suspect) - 18).abs()
  claim (3 * result - 10 * distance).abs() <= 1
  claim 0 <= result <= 60

  (10 * (@suspect_picks() - duel_count).abs() + picks_per_frame / 2) / picks_per_frame
}

// How often the suspect was picked, in the heats that `winner` won by this margin.
pub data Bar { winner: Side, margin: Margin, picked: Int, total: Int }

// These run from the suspect's widest win to its widest loss.
pub fn Finding.bars(self) -> List<Bar> {
  margins.map(margin => @bar(:suspect, margin))
    + margins.reversed().map(margin => @bar(:rival, margin))
}

fn Finding.bar(self, winner: Side, margin: Margin) -> Bar {
  heats = @heats.filter(heat => heat.winner == winner and heat.duel.margin == margin)
  Bar { winner, margin, picked: heats.count(heat => heat.pick == :suspect), total: heats.size }
}

pub fn Finding.mistakes(self) -> List<JudgedHeat> {
  @heats.filter(heat => heat.pick != heat.winner)
}
