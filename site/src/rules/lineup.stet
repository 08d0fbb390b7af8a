// Draws a race. The order, lanes, leaps and splashes are drawn separately, so that none of them
// tells a judge who will win, and a judge who goes by one of them is caught out.
import random { Rng }
import ./animals { Animal, Build }
import ./bias { Cue }
import ./pack { Pack }
import ./swimmer { Frame, Swimmer, fastest_pace, lane_count, slowest_pace, takeoff_frames }

// `gap` is the number of frames from one nose in a pack to the next, unless the two tie.
pub data Round { title: Text, pack_size: Int, gap: Int, has_ties: Bool }

pub const rounds: List<Round> = [
  Round { title: "By a length", pack_size: 3, gap: 12, has_ties: false },
  Round { title: "By a neck", pack_size: 3, gap: 8, has_ties: false },
  Round { title: "By a head", pack_size: 3, gap: 5, has_ties: true },
  Round { title: "By a nose", pack_size: 4, gap: 3, has_ties: true },
  Round { title: "By a whisker", pack_size: 4, gap: 2, has_ties: true },
  Round { title: "By a breath", pack_size: 6, gap: 1, has_ties: true },
]

const tie_chance = 0.12

// Once the race is moving, a pack cruises for a moment, and then its leader sprints for this long.
pub const cruise_frames = 16
pub const sprint_frames = 80

// The rat rides this far behind the ox's nose, in hundredths of a pixel.
const rat_seat = 5_200

const candidate_count = 40

// Keeps the most even of several draws. If the big animals happened to lose most of a hard race,
// its honest mistakes would all look like favors to them.
pub fn draw_race(round: Round, edit rng: Rng) -> List<Pack> {
  var best = draw_candidate(round, edit rng)
  for _ in 1..candidate_count {
    candidate = draw_candidate(round, edit rng)
    if imbalance(candidate) < imbalance(best) { best = candidate }
  }

  best
}

// This is 0 if every cue is on the winning side of a pair as often as on the losing side.
fn imbalance(packs: [Pack]) -> Int {
  Cue.all.sum(cue => packs.sum(pack => net_wins(cue, pack)).pow(2))
}

fn net_wins(cue: Cue, pack: Pack) -> Int {
  pack.swimmers.sum(swimmer => {
    rivals = pack.swimmers.filter(rival => cue.amount(rival) < cue.amount(swimmer))
    rivals.sum(rival => (rival.finish - swimmer.finish).clamp(-1, 1))
  })
}

fn draw_candidate(round: Round, edit rng: Rng) -> List<Pack> {
  var packs = List<Pack>()
  for entrants in draw_field(round, edit rng).chunks(round.pack_size) {
    start = packs.last()?.ashore() else 0
    packs.push(time_pack(entrants, start, round, edit rng))
  }

  packs
}

// Returns the twelve in the order that they'll finish, with their frames still to be set.
fn draw_field(round: Round, edit rng: Rng) -> List<Swimmer> {
  order = draw_order(round.pack_size, edit rng)
  lanes = draw_lanes(edit rng)
  leapers = draw_leapers(edit rng)
  splashers = two_of_each_build(edit rng)

  var field = List<Swimmer>()
  for animal in order {
    pace = draw_pace(edit rng)
    lunge = if leapers.has(animal) { draw_lunge(edit rng) } else { 0 }
    splashes = splashers.has(animal)
    field.push(Swimmer { animal, lane: lanes[Int(animal)], finish: 1, pace, lunge, splashes })
  }

  field
}

pub fn draw_pace(edit rng: Rng) -> Int { rng.between(slowest_pace, fastest_pace) }

pub fn draw_lunge(edit rng: Rng) -> u16 { u16(rng.between(120, 200)) }

// As in the legend, the rat and the ox come in together in the first pack. Either may be ahead.
fn draw_order(pack_size: Int, edit rng: Rng) -> List<Animal> {
  var order = Animal.all.filter(animal => animal is not :rat | :ox)
  rng.shuffle(edit order)
  position = rng.below(pack_size - 1)
  order.insert(position, :ox)
  order.insert(position + rng.below(2), :rat)
  order
}

// Returns a lane for each of `Animal.all`. The rat's is next to the ox's, within reach of a leap.
fn draw_lanes(edit rng: Rng) -> List<Int> {
  var lanes = List.filled_by(lane_count, i => i + 1)
  loop {
    rng.shuffle(edit lanes)
    if (lanes[Int(Animal.rat)] - lanes[Int(Animal.ox)]).abs() == 1 { return lanes }
  }
}

fn draw_leapers(edit rng: Rng) -> List<Animal> {
  loop {
    leapers = two_of_each_build(edit rng)
    if leapers.has(:rat) and not leapers.has(:ox) { return leapers }
  }
}

// Sharing a trick evenly among the builds keeps a taste for it from looking like a taste for size.
fn two_of_each_build(edit rng: Rng) -> List<Animal> {
  var chosen = List<Animal>()
  for build in Build.all {
    chosen.append(rng.sample(Animal.all.filter(animal => animal.build == build), 2))
  }

  chosen
}

fn time_pack(entrants: [Swimmer], start: Frame, round: Round, edit rng: Rng) -> Pack {
  sprint_from = start + cruise_frames
  var swimmers = List<Swimmer>(), finish = sprint_from + sprint_frames
  for entrant in entrants {
    swimmers.push(Swimmer { ..entrant, sprint_from, finish })
    ties_with_next = round.has_ties and rng.chance(tie_chance)
    if not ties_with_next { finish += round.gap }
  }

  seat_rat(edit swimmers)
  Pack { swimmers: swimmers.sorted_by(swimmer => swimmer.lane) }
}

// The rat keeps the ox's pace, and its leap covers whatever that leaves between it and the line.
fn seat_rat(edit swimmers: List<Swimmer>) {
  ox = swimmers.first_where(swimmer => swimmer.animal == :ox) else return
  if edit swimmers.first_where(swimmer => swimmer.animal == :rat) is some(rat) {
    rat.pace = ox.pace
    rat.lunge = u16((rat_seat + (ox.finish - rat.finish) * ox.pace) / takeoff_frames)
  }
}
