// Steps through the last race and some heats on the page, and reads each nose off the river.
import test_tabs { BrowserTab, TestColor, wait }
import ../measuring { painted_colors }
import ../playing { await_pack, call, count_frames, wait_frames }
import ../rules/animals { Animal }
import ../rules/inquiry { Inquiry }
import ../rules/swimmer { Lane, Swimmer }
import ../samples { mixed_race, open_with_inquiries, open_with_races, read_session, saved_session }
import ../seeds { Seeds }

const five_races = List.filled(5, mixed_race)
const draws: List<u8> = [0, 4, 8]

// The page draws its race from this seed, so a test can work out what it should show.
data Seeded { seed: u8 }

Seeded is Seeds {
  fn next(self) -> u64 { @seed }
}

fn last_race(seed: u8) -> List<Pack> {
  read_session(five_races)?.line_up(seed)?.packs else panic("no race is due")
}

test "the draws have each animal both leap and swim, but the rat always leaps and the ox never" {
  field = draws.flat_map(last_race).flat_map(pack => pack.swimmers)
  for animal in Animal.all {
    expect field.any(it => it.animal == animal and it.leaps()) == (animal != :ox)
    expect field.any(it => it.animal == animal and not it.leaps()) == (animal != :rat)
  }
}

// The last column of pixels before the line, and the second one on it, around a nose's height.
data Columns { before: List<TestColor>, beyond: List<TestColor> }

fn columns(tab: BrowserTab, swimmer: Swimmer) -> Columns {
  top = 52 + 46 * swimmer.lane - if swimmer.leaps() { 17 } else { 0 }
  Columns { before: column(tab, 759, top), beyond: column(tab, 761, top) }
}

fn column(tab: BrowserTab, x: Int, top: Int) -> List<TestColor> {
  painted_colors(tab, List.filled_by(9, i => (F64(x) + 0.5, F64(top + i) + 0.5)))
}

type Reach = short | touching | past

fn reach(seen: Columns, empty: Columns) -> Reach {
  if seen.beyond != empty.beyond { return :past }
  if seen.before != empty.before { :touching } else { :short }
}

// Each nose has to touch the line on the very frame that's recorded for it.
fn watch_finish(tab: BrowserTab, pack: Pack, from: Int, empty: Map<Lane, Columns>) {
  var frame = from
  for next in pack.first_touch() - 1..=pack.last_touch() + 1 {
    wait_frames(next - frame)
    frame = next
    for swimmer in pack.swimmers.filter(it => (it.finish - frame).abs() <= 1) {
      seen = reach(columns(tab, swimmer), empty.get(swimmer.lane) else panic("no such lane"))
      due = Reach.all[frame - swimmer.finish + 1]
      expect (swimmer.animal, seen) == (swimmer.animal, due)
    }
  }
}

fn check_noses(seed: u8) {
  tab = open_with_races(five_races)
  count_frames(tab)
  packs = last_race(seed)
  field = packs.flat_map(pack => pack.swimmers)
  empty = Map.of(field, swimmer => (swimmer.lane, columns(tab, swimmer)))

  tab.click("Start the race")
  var frame = 0
  for i, pack in packs {
    watch_finish(tab, pack, frame, empty)
    call(tab, await_pack(tab))
    frame = pack.ashore()
    tab.click(if i == 0 { "Next pack" } else { "Develop the photo" })
  }

  expect saved_session(tab).scorecards[5].rulings().map(ruling => ruling.swimmer) == field
}

test "the first draw's noses are on time" with test_tabs, Seeds = Seeded { seed: draws[0] } {
  set_time_limit(3m)
  check_noses(draws[0])
}

test "the second draw's noses are on time" with test_tabs, Seeds = Seeded { seed: draws[1] } {
  set_time_limit(3m)
  check_noses(draws[1])
}

test "the third draw's noses are on time" with test_tabs, Seeds = Seeded { seed: draws[2] } {
  set_time_limit(3m)
  check_noses(draws[2])
}

// An inquiry into leaps whose first heat has this animal leaping, or swimming, and that heat.
fn first_heat_with(animal: Animal, leaps: Bool) -> (Inquiry, Pack) {
  for seed in 0..500 {
    held = Inquiry(:leap, u64(seed))
    heat = held.line_up(0) else panic("no heat is due")
    if heat.pack().swimmers.any(it => it.animal == animal and it.leaps() == leaps) {
      return (held, heat.pack())
    }
  }

  panic("no draw starts with that heat")
}

test "in a heat, the rat's and the ox's noses are on time whether they leap or swim"
    with test_tabs, Seeds = Seeded { seed: 0 } {
  set_time_limit(3m)
  (held, pack) = first_heat_with(each(Animal.rat, Animal.ox), each(false, true))
  tab = open_with_inquiries([held])
  tab.click("Resume inquiry")
  count_frames(tab)
  empty = Map.of(pack.swimmers, swimmer => (swimmer.lane, columns(tab, swimmer)))
  tab.click("Start the heat")
  watch_finish(tab, pack, 0, empty)
}

test "a rat with no ox to ride swims until it leaps" with test_tabs, Seeds = Seeded { seed: 0 } {
  (held, pack) = first_heat_with(:rat, true)
  rat = pack.swimmers.first_where(it => it.animal == :rat) else panic("no rat")
  tab = open_with_inquiries([held])
  tab.click("Resume inquiry")
  wait(100ms)

  // The rat is gray, and the water has little red. A saddle would be 23 pixels up.
  (head, level) = (760 - rat.distance_to_line(0) / 100 - 14, 56 + 46 * rat.lane)
  expect column(tab, head, level - 4).any(color => color.r > 120)
  expect column(tab, head, level - 27).all(color => color.r < 120)
}
