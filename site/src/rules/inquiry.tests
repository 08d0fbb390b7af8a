import ./judges { swim_heat }
import ./session { Session }

fn next_heat(inquiry: Inquiry, seed: Int) -> Race {
  inquiry.line_up(u64(seed)) else panic("no heat is left")
}

// The judge picks the upper lane.
fn judged(race: Race) -> Race { swim_heat(race, race.pack().swimmers[0].animal) }

// A frame of the finish stays up for 50 ms.
fn spoiled(take race: Race) -> Race {
  race.start()
  while race.playback.frame < 96 { race.refresh(16_667) }
  race.refresh(50_000)
  expect race.stage == :spoiled
  race
}

test "a dropped frame in heat 10 takes no call, and the rerun may be any of the 27 still to swim" {
  var inquiry = Inquiry(:splash, 1), swum = List<Pack>()
  for seed in 0..9 {
    race = judged(next_heat(inquiry, seed))
    swum.push(race.pack())
    inquiry.record(race)
  }

  before = copy inquiry
  lost = judged(spoiled(next_heat(inquiry, 9)))
  expect not inquiry.record(lost)
  expect inquiry == before and inquiry.handed_in() == 9

  var reruns = List<Pack>()
  for seed in 0..300 {
    var race = copy lost
    inquiry.rerun(edit race, u64(seed))
    expect race.stage == :swimming and not swum.has(race.pack())
    if not reruns.has(race.pack()) { reruns.push(race.pack()) }
  }

  expect reruns.size == 27 and reruns.has(lost.pack())
}

test "a heat counts neither in another inquiry nor as a race" (cue: Cue) {
  race = judged(next_heat(Inquiry(:size, 1), 1))
  var other = Inquiry(cue, 2), session = Session()
  expect not other.record(race)
  expect not session.record(race)
}

// `revive` hands in a heat that was lined up earlier, as a page that's come back to might.
type Event = hand_in | drop_frame | reload | revive(u8)

test "each heat counts once, whatever comes between" (cue: Cue, seed: u32, events: List<Event>) {
  var inquiry = Inquiry(cue, seed), lined_up = List<Race>()
  var left = inquiry.duels.flat_map(it => [it.heat(:suspect), it.heat(:rival)])
  for i, event in events + List.filled(36, Event.hand_in) {
    expect inquiry.handed_in() == 36 - left.size and inquiry.is_finished() == left.is_empty()
    if left.is_empty() { break }

    var race = next_heat(inquiry, seed + i)
    expect left.has(race.pack())
    lined_up.push(race)
    match event {
      :hand_in => race = judged(race)
      :drop_frame => race = spoiled(race)
      :reload => inquiry = json.decode<Inquiry>(json.encode(inquiry))
      :revive(earlier) => race = judged(lined_up[Int(earlier) % lined_up.size])
    }

    counts = event is :hand_in | :revive(_) and left.has(race.pack())
    expect inquiry.record(race) == counts
    if counts { left.retain(pack => pack != race.pack()) }
  }

  expect inquiry.is_finished() and inquiry.line_up(1) is none
  expect inquiry.picks == inquiry.duels.flat_map(it => [some(it.upper()), some(it.upper())])
}
