// A judged race, in which each call stands beside what happened. It's marked a pair at a time, so
// that one slip doesn't make every later place wrong.
import json { Json }
import ./animals { Animal }
import ./call { Call }
import ./order
import ./pack { Pack }
import ./proofs/pairing {
  matches, matches_ignore_order, matches_of_two, twos, twos_count_each_match,
}
import ./swimmer { Swimmer }

// This is a minute in. No race is a quarter as long.
const latest_finish = 3_600

// `called` is the place that the judge gave it, out of the twelve.
pub data Ruling { swimmer: Swimmer, called: Int }
pub Ruling is Json

pub data JudgedPack { rulings: List<Ruling> } where rulings.size > 0
pub JudgedPack is Json

pub data Scorecard { packs: List<JudgedPack> }
pub Scorecard is Json

// Two animals of one pack. Either they tied, or `earlier` touched first.
pub data Pair { earlier: Ruling, later: Ruling }
  where earlier.swimmer.finish <= later.swimmer.finish

pub fn Scorecard.new(packs: [Pack], calls: [Call]) -> Scorecard {
  claim is_record_of(result, packs, calls)

  var judged = List<JudgedPack>(), ahead = 0
  for i, pack in packs {
    rulings = pack.swimmers.map(swimmer => {
      place = calls[i].place_of(swimmer.animal) else panic("a call left an animal out")
      Ruling { swimmer, called: ahead + place }
    })

    judged.push(JudgedPack { rulings })
    ahead += pack.swimmers.size
  }

  Scorecard { packs: judged }
}

// The card has each swimmer as it swam, frame and all, with the place that the judge gave it.
pub spec fn is_record_of(card: Scorecard, packs: [Pack], calls: [Call]) -> Bool {
  card.packs.size == packs.size and calls.size >= packs.size and every i, pack in packs {
    is_judged(card.packs[i], pack, calls[i], packs[..i].sum(earlier => earlier.swimmers.size))
  }
}

spec fn is_judged(judged: JudgedPack, pack: Pack, call: Call, ahead: Int) -> Bool {
  judged.rulings.map(ruling => ruling.swimmer) == pack.swimmers and every ruling in judged.rulings {
    call.place_of(ruling.swimmer.animal) is some(place) and ruling.called == ahead + place
  }
}

pub fn Scorecard.rulings(self) -> List<Ruling> { @packs.flat_map(pack => pack.rulings) }

// Whether this is a race of all twelve, each in a lane of its own, that was judged to its end.
pub fn Scorecard.is_whole(self) -> Bool {
  field = @rulings()
  field.size == Animal.all.size
    and field.all(ruling => ruling.fits_in(field))
    and @packs.all(pack => pack.rulings.size > 1)
    and every i in 1..@packs.size { @packs[i - 1].is_ahead_of(@packs[i]) }
}

fn Ruling.fits_in(self, field: [Ruling]) -> Bool {
  field.count(other => other.swimmer.animal == @swimmer.animal) == 1
    and field.count(other => other.swimmer.lane == @swimmer.lane) == 1
    and @called == 1 + field.count(other => other.called < @called)
    and @swimmer.finish <= latest_finish
}

fn JudgedPack.is_ahead_of(self, next: JudgedPack) -> Bool {
  @rulings.all(
    a => next.rulings.all(b => a.swimmer.finish < b.swimmer.finish and a.called < b.called)
  )
}

pub fn Scorecard.field(self) -> List<Swimmer> { @rulings().map(ruling => ruling.swimmer) }

pub fn Scorecard.place_of(self, swimmer: Swimmer) -> Int { order.place_of(swimmer, @field()) }

// The official result goes by the frames on the card.
pub proof fn official_places_follow_frames(card: Scorecard, a: Ruling, b: Ruling) {
  require any pack in card.packs { pack.rulings.has(a) }
  require any pack in card.packs { pack.rulings.has(b) }
  claim (card.place_of(a.swimmer) < card.place_of(b.swimmer))
    == (a.swimmer.finish < b.swimmer.finish)
}

// Animals of different packs aren't compared, since nobody could mistake those.
pub fn Scorecard.pairs(self) -> List<Pair> { @packs.flat_map(pack => pack.pairs()) }

pub fn JudgedPack.pack(self) -> Pack { Pack { swimmers: @rulings.map(ruling => ruling.swimmer) } }

pub fn JudgedPack.pairs(self) -> List<Pair> {
  claim 2 * result.size == @rulings.size * (@rulings.size - 1)
  claim result.map(members) == twos(@rulings.sorted_by(ruling => ruling.swimmer.finish))

  arrivals = @rulings.sorted_by(ruling => ruling.swimmer.finish)
  var pairs = List<Pair>()
  for i, earlier in arrivals {
    invariant pairs.map(members) + twos(arrivals[i..]) == twos(arrivals)

    pairs.append(arrivals[i + 1..].map(later => Pair { earlier, later }))
  }

  pairs
}

spec fn members(pair: Pair) -> (Ruling, Ruling) { (pair.earlier, pair.later) }

// Any two animals of a pack are in exactly one of its pairs.
pub proof fn each_pair_is_listed_once(pack: JudgedPack, a: Ruling, b: Ruling) {
  require a != b and pack.rulings.count_of(a) == 1 and pack.rulings.count_of(b) == 1
  claim pack.pairs().count(pair => members(pair) == (a, b))
      + pack.pairs().count(pair => members(pair) == (b, a))
    == 1

  pairs_count_each_match(pack, (x, y) => x == a and y == b)
  matches_of_two(pack.rulings, pack.rulings, a, b)
}

// Whatever is asked about two different animals, counting it in the pairs is counting it in the
// pack.
pub proof fn pairs_count_each_match(pack: JudgedPack, is_match: fn(Ruling, Ruling) -> Bool) {
  require every ruling in pack.rulings { not is_match(ruling, ruling) }
  claim matches(pack.rulings, pack.rulings, is_match)
    == pack.pairs().count(pair => is_match(pair.earlier, pair.later))
      + pack.pairs().count(pair => is_match(pair.later, pair.earlier))

  arrivals = pack.rulings.sorted_by(ruling => ruling.swimmer.finish)
  if pack.pairs() returns pairs { count_members(pairs, twos(arrivals), is_match) }

  twos_count_each_match(arrivals, is_match)
  matches_ignore_order(arrivals, pack.rulings, is_match)
}

proof fn count_members(
  pairs: [Pair],
  listed: [(Ruling, Ruling)],
  is_match: fn(Ruling, Ruling) -> Bool,
) {
  require pairs.map(members) == listed
  claim pairs.count(pair => is_match(pair.earlier, pair.later))
    == listed.count(two => is_match(two.0, two.1))
  claim pairs.count(pair => is_match(pair.later, pair.earlier))
    == listed.count(two => is_match(two.1, two.0))
}

pub fn Pair.margin(self) -> Int { @later.swimmer.finish - @earlier.swimmer.finish }

pub fn Pair.involves(self, animal: Animal) -> Bool {
  @earlier.swimmer.animal == animal or @later.swimmer.animal == animal
}

pub fn Pair.is_right(self) -> Bool {
  // Nobody is credited for splitting a dead heat, or for calling one that wasn't.
  spec is_dead_heat = @earlier.swimmer.finish == @later.swimmer.finish
  claim if result { is_dead_heat == (@earlier.called == @later.called) }

  // A pair is right just when each animal is called ahead of the other if it was, and only then.
  claim result == (agrees(@earlier, @later) and agrees(@later, @earlier))

  if @margin() == 0 { @earlier.called == @later.called } else { @earlier.called < @later.called }
}

spec fn agrees(a: Ruling, b: Ruling) -> Bool {
  (a.called < b.called) == (a.swimmer.finish < b.swimmer.finish)
}

// A judge who gives two animals their true places is never marked wrong for them.
pub proof fn true_places_are_right(field: [Swimmer], pair: Pair) {
  require field.has(pair.earlier.swimmer) and field.has(pair.later.swimmer)
  require pair.earlier.called == order.place_of(pair.earlier.swimmer, field)
  require pair.later.called == order.place_of(pair.later.swimmer, field)
  claim pair.is_right()
}

// A judge who puts the loser ahead is never marked right.
pub proof fn backward_calls_are_wrong(pair: Pair) {
  require pair.later.called < pair.earlier.called
  claim not pair.is_right()
}

pub data Score { right: Int, total: Int }

pub fn score_of(pairs: [Pair]) -> Score {
  claim result.total == pairs.size
  claim result.right == pairs.count(pair => pair.is_right())
  claim result.wrong() == pairs.count(pair => not pair.is_right())

  Score { right: pairs.count(pair => pair.is_right()), total: pairs.size }
}

pub fn Score.wrong(self) -> Int { @total - @right }
