// The races that count, and the inquiries that follow them. The score, the next round and the
// Emperor's verdict all come from the races alone.
import json { Json }
import random
import ./bias { Cue, Verdict }
import ./inquiry { Inquiry }
import ./lineup { Round, rounds }
import ./pack { Pack }
import ./proofs/places { has_no_repeats, places_carry_on }
import ./race { Race }
import ./scorecard { Pair, Scorecard, is_record_of }

pub type Session {
  pub readonly scorecards: List<Scorecard> = [],
  pub readonly inquiries: List<Inquiry> = [],
}
  // It never gains a seventh race, which would make it unreadable once it was saved.
  claim every method { @scorecards.size <= max(old @scorecards.size, 6) }
  // Earlier races stay as they were.
  claim every method {
    every i, card in old @scorecards { @scorecards.get(i) == card }
  }
  // Nothing about an inquiry changes the races.
  claim every method except [record] { @scorecards == old @scorecards }
  // An inquiry is never dropped or drawn again, and a pick that's been handed in stands.
  claim every method {
    every i, held in old @inquiries { i < @inquiries.size and carries_on(@inquiries[i], held) }
  }

pub Session is Json

spec fn carries_on(now: Inquiry, before: Inquiry) -> Bool {
  now.cue == before.cue
    and now.duels == before.duels
    and every i, pick in before.picks { pick is none or now.picks[i] == pick }
}

pub fn Session.new() -> Session { Session {} }

// Returns none if the text isn't a session that could have been played.
pub fn Session.from_saved(text: Str) -> Session? {
  saved = try json.try_decode<Session>(text)
  is_possible = saved.scorecards.size <= rounds.size
    and saved.scorecards.all(card => card.is_whole())
    and (saved.inquiries.is_empty() or saved.next_round() is none)
    and Cue.all.all(cue => saved.inquiries.count(held => held.cue == cue) <= 1)
  if is_possible { saved } else { none }
}

// Returns none once the session is over.
pub fn Session.next_round(self) -> read Round? { rounds.get(@scorecards.size) }

// Draws the race that's due, or returns none once the session is over.
pub fn Session.line_up(self, seed: u64) -> Race? {
  claim (result is none) == (@scorecards.size >= 6)
  claim if result is some(race) {
    race.stage == :ready and is_fresh_draw(race, @scorecards.size, seed)
  }

  Race(@scorecards.size, draw(try @next_round(), seed))
}

// A rerun is a fresh draw too, so a glimpse of the spoiled finish neither helps nor misleads. It
// only reads the session, so it can't cost anything.
pub fn Session.rerun(self, edit race: Race, seed: u64) {
  claim if old race.stage == :spoiled and @scorecards.size < 6 {
    race.stage == :swimming and is_fresh_draw(race, @scorecards.size, seed)
  } else {
    identical(race, old race)
  }

  if race.stage != :spoiled { return }
  race = @line_up(seed) else return
  race.start()
}

// It's that round, from its first frame, and nothing has been called.
spec fn is_fresh_draw(race: Race, round: Int, seed: u64) -> Bool {
  race.round == round
    and round < rounds.size
    and race.packs == draw(rounds[round], seed)
    and race.playback.frame == 0
    and race.longest_stay == 0
    and race.calls.is_empty()
    and race.call.entries.is_empty()
}

fn draw(round: Round, seed: u64) -> List<Pack> {
  var rng = random.new(seed)
  lineup.draw_race(round, edit rng)
}

// Returns whether the race counted.
pub fn Session.record(edit self, race: Race) -> ignorable Bool {
  // A spoiled race costs nothing, and leaves the same round to be run again.
  claim if race.stage != :finished { identical(self, old self) }

  // Nor is a race scored as any round but its own.
  claim if race.round != old @scorecards.size { identical(self, old self) }

  claim result
    == (race.stage == :finished and race.round == old @scorecards.size and race.round < 6)
  claim if result { @scorecards.size == old @scorecards.size + 1 }
  claim if result {
    is_record_of(@scorecards[old @scorecards.size], race.packs, race.calls)
  }

  is_due = race.round == @scorecards.size and @next_round() is not none
  if race.stage != :finished or not is_due { return false }
  @scorecards.push(Scorecard(race.packs, race.calls))
  true
}

// The record has the same place for an animal as the judge's card showed.
pub proof fn record_matches_card(race: Race, card: Scorecard, i: Size, row: Size) {
  require race.stage == :finished and has_no_repeats(race.packs)
  require is_record_of(card, race.packs, race.calls)
  require i < card.packs.size and row < card.packs[i].rulings.size

  spec ruling = card.packs[i].rulings[row]
  claim race.place_of(ruling.swimmer.animal) == ruling.called

  places_carry_on(race, i, ruling.swimmer)
}

pub fn Session.pairs(self) -> List<Pair> { @scorecards.flat_map(card => card.pairs()) }

// Each look at the evidence is another chance to find a bias by luck, so there's only one.
pub fn Session.verdict(self, cue: Cue) -> Verdict {
  // Until six races are recorded, the judge is neither accused nor cleared.
  claim if @scorecards.size < 6 { result is :untested | :pending }
  claim if @scorecards.size >= 6 { result == cue.find_bias(@pairs()) and result != :pending }

  found = cue.find_bias(@pairs())
  if found == :untested or @next_round() is none { found } else { :pending }
}

pub proof fn inquiries_change_no_verdict(before: Session, after: Session, cue: Cue) {
  require before.scorecards == after.scorecards
  claim before.pairs() == after.pairs() and before.verdict(cue) == after.verdict(cue)
}

pub fn Session.inquiry(self, cue: Cue) -> read Inquiry? {
  @inquiries.first_where(held => held.cue == cue)
}

// Each cue gets one inquiry, once the last race is recorded.
pub fn Session.open_inquiry(edit self, cue: Cue, seed: u64) {
  claim if @scorecards.size < 6 or any held in old @inquiries { held.cue == cue } {
    identical(self, old self)
  } else {
    @inquiries == old @inquiries + [Inquiry(cue, seed)]
  }

  if @next_round() is none and @inquiry(cue) is none { @inquiries.push(Inquiry(cue, seed)) }
}

pub fn Session.record_heat(edit self, cue: Cue, race: Race) {
  claim if race.stage != :finished { identical(self, old self) }

  // A heat changes no other inquiry.
  claim @inquiries.size == old @inquiries.size
  claim every i, held in old @inquiries { held.cue == cue or @inquiries[i] == held }

  index = @inquiries.find_where(held => held.cue == cue) else return
  @inquiries[index].record(race)
}
