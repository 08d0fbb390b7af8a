import random
import ./lineup { draw_race, rounds }
import ./swimmer { Swimmer }

const smooth = 16_667
const stutter = 33_333

// The rat and ox touch on frames 100 and 105, and the pig on frame 300.
fn started() -> Race {
  rat = Swimmer { animal: :rat, lane: 2, finish: 100 }
  ox = Swimmer { animal: :ox, lane: 1, finish: 105 }
  pig = Swimmer { animal: :pig, lane: 3, finish: 300 }
  var race = Race(0, [Pack { swimmers: [ox, rat] }, Pack { swimmers: [pig] }])
  race.start()
  race
}

fn swim(edit race: Race, refreshes: Int) {
  for _ in 0..refreshes { race.refresh(smooth) }
}

fn hand_in(edit race: Race, animals: [Animal]) {
  for animal in animals { race.change_call(:pick(animal)) }
  race.hand_in()
}

test "the race holds for each pack until all of it is called" {
  var race = started()
  swim(edit race, 999)
  expect race.stage == :calling and race.playback.frame == 165
  hand_in(edit race, [:rat, :pig])
  expect race.stage == :calling and race.call.entries.size == 1
  hand_in(edit race, [:ox])
  expect race.stage == :swimming
  swim(edit race, 999)
  hand_in(edit race, [:pig])
  expect race.stage == :finished
  expect race.place_of(:ox) == 2 and race.place_of(:pig) == 3 and race.place_of(:dog) is none
}

test "one pick calls a pack of two, and can be changed or taken back" {
  var race = started()
  swim(edit race, 999)
  race.change_call(:pick_winner(:rat))
  expect race.place_of(:rat) == 1 and race.place_of(:ox) == 2 and race.can_hand_in()
  race.change_call(:pick_winner(:ox))
  race.change_call(:pick_winner(:pig))
  expect race.place_of(:rat) == 2 and race.place_of(:ox) == 1 and race.can_hand_in()
  race.change_call(:pick_winner(:ox))
  expect race.call.winner() is none and not race.can_hand_in()
}

test "nobody can be called before landing" {
  var race = started()
  hand_in(edit race, [:rat, :ox])
  expect race == started()
}

test "a dropped frame spoils the race only at the finish" {
  frame = each(0..165)
  var race = started()
  swim(edit race, frame)
  race.refresh(stutter)
  expect (race.stage == :spoiled) == (90 <= frame <= 108)
}

test "a later pack's finish is guarded too" {
  var race = started()
  swim(edit race, 165)
  hand_in(edit race, [:rat, :ox])
  swim(edit race, 135)
  race.refresh(stutter)
  expect race.stage == :spoiled
}

// Plays these gaps over and over, until the frame comes up or the race stops.
fn play_to(edit race: Race, frame: Frame, gaps: [Int]) {
  var refreshes = 0
  while race.stage == :swimming and race.playback.frame < frame {
    race.refresh(gaps[refreshes % gaps.size])
    refreshes += 1
  }
}

// Each gap is under 25 ms, but the frame has been up for some refreshes already.
test "on a fast screen, missed refreshes spoil the race just when a frame stays up for 25 ms" {
  (rate, missed) = each((144, 1), (144, 2), (240, 3), (240, 4))
  gap = 1_000_000 / rate
  var race = started(), shown_for = 0, outcomes = Set<Stage>()
  play_to(edit race, 90, [gap])
  while race.playback.frame <= 108 {
    var stalled = copy race
    stalled.refresh((missed + 1) * gap)
    expect (stalled.stage == :spoiled) == (shown_for + (missed + 1) * gap >= 25_000)
    outcomes.add(stalled.stage)

    frame = race.playback.frame
    race.refresh(gap)
    expect race.stage == :swimming
    shown_for = if race.playback.frame == frame { shown_for + gap } else { 0 }
  }

  expect outcomes.size == 2
}

test "a paint that's 9 ms late spoils a finish at any rate from 60 up, and one that's 8 doesn't" {
  (delay, stage) = each((8_000, Stage.calling), (9_000, Stage.spoiled))
  for rate in 60..=360 {
    var race = started()
    while race.stage == :swimming {
      race.refresh(1_000_000 / rate)
      race.time_paint(3_000 + if race.playback.frame == 100 { delay } else { 0 })
    }

    expect race.stage == stage
  }
}

test "a screen that stutters through the whole finish isn't taken for a slow one" {
  var race = started()
  play_to(edit race, 165, List.filled(each(1, 2, 3, 10, 39), stutter) + [smooth])
  expect race.stage == :spoiled
}

test "a screen may change its rate well before a finish or after it, but not during it" {
  (first, second) = each((smooth, stutter), (stutter, smooth))
  (frame, stage) = each(
    (40, Stage.calling),
    (91, Stage.spoiled),
    (102, Stage.spoiled),
    (108, Stage.spoiled),
    (109, Stage.calling),
  )
  var race = started()
  play_to(edit race, frame, [first])
  play_to(edit race, 165, [second])
  expect race.stage == stage
}

// Otherwise a screen that slowed down by degrees could pass for a steady one.
test "playback remembers the gaps of a whole finish" {
  var race = started()
  swim(edit race, 80)
  for round in rounds {
    touches = (round.pack_size - 1) * round.gap + 1
    expect frames_before_finish + touches + frames_after_finish <= race.playback.gaps.size
  }
}

test "no steady screen from 21 to 360 a second has its race spoiled" {
  for rate in 21..=360 {
    var race = started()
    play_to(edit race, 165, [1_000_000 / rate])
    expect race.stage == :calling
  }
}

// The first pack's finish runs from frame 86 to 123, and it's ashore on frame 180.
const race_one = start_race_one()

fn start_race_one() -> Race {
  var rng = random.new(1)
  var race = Race(0, draw_race(rounds[0], edit rng))
  race.start()
  race
}

test "at 75 Hz, an early refresh and then a late one don't spoil a finish, but a missed one does" {
  (gaps, stage) = each(([11_900, 14_766][..], Stage.calling), ([26_666][..], Stage.spoiled))
  var race = copy race_one
  play_to(edit race, 96, [13_333])
  for gap in gaps { race.refresh(gap) }
  play_to(edit race, 180, [13_333])
  expect race.stage == stage
}

// Swims race 1's first pack on a screen that misses no refresh, though each may come late.
fn swim_unevenly(rate: Int, lateness: fn(Int) -> Int) -> Race {
  var race = copy race_one, refreshes = 0, previous = lateness(0)
  while race.stage == :swimming {
    refreshes += 1
    now = refreshes * 1_000_000 / rate + lateness(refreshes)
    race.refresh(now - previous)
    previous = now
  }

  race
}

test "none of 200 packs is spoiled by refreshes that each come up to 2 ms late" {
  rate = each(60, 72, 75, 84, 90, 120, 144)
  var rng = random.new(rate)
  for _ in 0..200 {
    expect swim_unevenly(rate, _ => rng.between(0, 2_000)).stage == :calling
  }
}

type Lateness = Int where 0 <= it <= 2_000
type Pattern = List<Lateness> where it.size > 0

test "refreshes up to 2 ms late never spoil a pack, from 60 to 360 Hz" (pattern: Pattern) {
  set_time_limit(120s)
  rates = List.filled_by(301, i => 60 + i)
  expect rates.filter(rate => {
    swim_unevenly(rate, i => pattern[i % pattern.size]).stage != :calling
  }) == []
}

// Such a screen can never make up for the frames that it shows early, so it mustn't try to later.
test "a stray refresh doesn't spoil a finish on a screen that's a little faster than 60" {
  (gap, stray) = (each(13_333, 16_000), each(1..12) * 1_000)
  var race = copy race_one
  play_to(edit race, 96, [gap])
  for part in [stray, 0, gap - stray] { race.refresh(part) }
  play_to(edit race, 180, [gap])
  expect race.stage == :calling
}

test "race 1's first pack takes 3 seconds on a steady screen, but 2.4 at 75 Hz" {
  (rate, refreshes) = each((60, 180), (90, 270), (120, 360), (144, 432), (75, 180))
  var race = copy race_one
  for _ in 0..refreshes - 2 { race.refresh(1_000_000 / rate) }
  expect race.stage == :swimming
  for _ in 0..2 { race.refresh(1_000_000 / rate) }
  expect race.stage == :calling
}

fn pause_for(edit race: Race, gaps: [Int]) {
  race.toggle_pause()
  for gap in gaps { race.refresh(gap) }
  race.toggle_pause()
}

test "only a pack that's swimming can be paused, and nobody can be picked until it lands" {
  var race = Race(0, started().packs)
  race.toggle_pause()
  expect race.stage == :ready

  race.start()
  swim(edit race, 89)
  race.toggle_pause()
  swim(edit race, 999)
  hand_in(edit race, [:rat, :ox])
  expect race.stage == :paused and race.playback.frame == 89 and race.called_count() == 0

  race.toggle_pause()
  swim(edit race, 76)
  race.toggle_pause()
  expect race.stage == :calling
}

test "a pack whose finish is over swims on as if nobody had asked for a pause" {
  for frame in 109..165 {
    var race = started()
    swim(edit race, frame)
    before = copy race
    race.toggle_pause()
    expect race == before
  }
}

// A tab that's hidden for a day gets it as one gap.
test "carrying on shows the next frame, unless a frame of the finish has stood still" {
  away = each([smooth], List.filled(3600, smooth), [86_400_000_000])
  for frame in 0..=108 {
    var race = started()
    swim(edit race, frame)
    pause_for(edit race, away)
    expect race.stage == :swimming and race.playback.frame == frame
    swim(edit race, 1)
    expect (race.stage, race.playback.frame)
      == if frame >= 90 { (Stage.spoiled, frame) } else { (Stage.swimming, frame + 1) }
  }
}

test "a race carries on at the usual speed" {
  rate = each(60, 120, 144, 240)
  gap = 1_000_000 / rate
  var race = started()
  play_to(edit race, 20, [gap])
  pause_for(edit race, List.filled(60 * rate, gap))
  for _ in 0..rate { race.refresh(gap) }
  expect race.playback.frame == 80
}

test "a screen that slows down during a pause isn't taken for one that stutters" {
  var race = started()
  swim(edit race, 89)
  pause_for(edit race, List.filled(60, stutter))
  play_to(edit race, 165, [stutter])
  expect race.stage == :calling
}

test "a race can be paused on every frame before its finish" {
  var race = started()
  while race.stage == :swimming {
    if race.playback.frame < 90 { pause_for(edit race, [smooth, 1_000_000]) }
    swim(edit race, 1)
  }

  expect race.stage == :calling and race.playback.frame == 165 and race.packs == started().packs
}

test "a pause is blamed only for the frame that it held" {
  frame = each(89, 90)
  var race = started()
  swim(edit race, frame)
  pause_for(edit race, [smooth])
  expect not race.is_spoiled_by_pause()
  swim(edit race, 1)
  race.refresh(stutter)
  expect race.stage == :spoiled and race.is_spoiled_by_pause() == (frame == 90)
}
