// What the page saves, and what it makes of a reload, the Back button, or storage that's full.
import test_tabs { css, in_row, open_blank_tab, open_tab, wait }
import ../playing { await_pack, call, call_packs, judge_heat, stall }
import ../samples {
  mixed_race, open_with_inquiries, open_with_races, save_session, saved_session, six_races,
}

with test_tabs

test "a session outlasts a reload, and another tab has its own" {
  tab = open_with_races([mixed_race])
  tab.click("Start the race")
  tab.reload()
  expect tab.texts(css(".races b")) == ["9/12", "–", "–", "–", "–", "–"]
  expect tab.texts(css(".banner p"))
    == ["Race 2 of 6", "They come in packs of 3, with 8 frames between noses."]
  expect open_tab("/").is_visible("Race 1 of 6")
}

test "a rerun changes neither the score nor the round" {
  tab = open_with_races([mixed_race])
  before = tab.stored(:tab, "session")
  tab.click("Start the race")
  wait(1600ms)
  stall(tab)
  tab.click("Rerun the race")
  expect tab.stored(:tab, "session") == before
  expect tab.texts(css("[aria-current=step] small")) == ["Race 2"]
}

test "a race that's rerun is recorded once, with nothing of the spoiled run in it" {
  set_time_limit(3m)
  tab = open_with_races([mixed_race])
  tab.click("Start the race")
  call(tab, await_pack(tab).reversed())
  tab.click("Next pack")
  wait(1600ms)
  stall(tab)
  tab.double_click("Rerun the race")
  call_packs(tab, 4)

  [first, second] = saved_session(tab).scorecards else panic("there should be two races")
  expect first == mixed_race
  expect second.rulings().map(ruling => ruling.called) == List.filled_by(12, i => i + 1)
  expect second.packs[0].rulings.map(ruling => ruling.swimmer.finish).sorted() == [96, 104, 112]
}

test "a race that the browser couldn't save isn't lost when the next is recorded" {
  set_time_limit(3m)
  tab = open_with_races(List.filled(4, mixed_race))
  tab.set_storage_full(true)
  tab.click("Start the race")
  call_packs(tab, 3)

  five_scores = tab.texts(css(".race.done b"))
  tab.click("Next race")
  tab.click("Start the race")
  call_packs(tab, 2)

  scores = tab.texts(css(".race.done b"))
  expect scores.size == 6 and scores[..5] == five_scores
}

test "the last race leads to the verdict, even if the browser can't save it" {
  set_time_limit(3m)
  tab = open_with_races(List.filled(5, mixed_race))
  tab.set_storage_full(each(false, true))
  tab.click("Start the race")
  for button in ["Next pack", "Develop the photo"] {
    call(tab, await_pack(tab))
    tab.click(button)
  }

  expect tab.is_visible("Race 6: official result")
  tab.click("Hear the verdict")
  expect tab.has_text(css(".summary"), " of 90 close pairs")
}

test "heats still count when the browser can't save them" {
  set_time_limit(120s)
  tab = open_with_inquiries([])
  tab.set_storage_full(true)
  tab.click(in_row("Leaps", "Hold an inquiry"))
  for _ in 0..2 { judge_heat(tab, "Next heat") }
  expect tab.texts(css(".heat-count")) == ["Heat 3 of 36"]
}

test "once storage has room again, the warning goes by itself and both races are saved" {
  set_time_limit(4m)
  warning = "Your changes couldn't be saved on this device."
  tab = open_with_races([])
  tab.set_storage_full(true)
  tab.click("Start the race")
  call_packs(tab, 4)
  expect tab.screen().contains(warning)

  tab.set_storage_full(false)
  tab.click("Next race")
  tab.click("Start the race")
  expect tab.screen().contains(warning)
  call_packs(tab, 4)
  expect not tab.screen().contains(warning)

  scores = tab.texts(css(".race.done b"))
  tab.reload()
  expect scores.size == 2 and tab.texts(css(".race.done b")) == scores
}

test "a saved session that can't be read starts afresh" {
  tab = open_blank_tab()
  tab.store(
    :tab,
    "session",
    each("oops", `{"scorecards":[{"packs":[]}]}`, `{"scorecards":[{"packs":[{"rulings":[]}]}]}`),
  )
  tab.visit("/")
  expect tab.is_visible("Race 1 of 6")
}

// The Back button revives an earlier visit to the page, whose tab's session may have moved on.
test "a page that's come back to swims the race that it announces" {
  set_time_limit(120s)
  tab = open_with_races([])
  tab.visit("/?again")
  save_session(tab, List.filled(5, mixed_race))
  tab.back()
  expect tab.is_visible("Race 6 of 6")
  tab.click("Start the race")
  expect await_pack(tab).size == 6
}

test "a page that's come back to keeps its call, if the session hasn't moved on" {
  set_time_limit(3m)
  tab = open_with_races(List.filled(4, mixed_race))
  tab.set_storage_full(each(false, true))
  tab.click("Start the race")
  call_packs(tab, 3)
  tab.click("Next race")
  tab.click("Start the race")
  pack = await_pack(tab)
  call(tab, pack)
  tab.visit("/?again")
  tab.back()
  expect tab.texts(css(".open-call .name")) == pack
}

test "a page that missed the end of its session doesn't lose it by finishing another race" {
  set_time_limit(3m)
  tab = open_with_races(List.filled(5, mixed_race))
  tab.click("Start the race")
  save_session(tab, six_races)
  call_packs(tab, 2)
  tab.reload()
  expect tab.texts(css(".races b")) == List.filled(6, "9/12")
}

// This was saved before verdicts waited for race 6. Keep it as it is if the types change.
const old_session: Str = embed "saved_session.json"

test "a session that an earlier version saved still loads, with the same scores" {
  tab = open_blank_tab()
  tab.store(:tab, "session", old_session)
  tab.visit("/")
  expect tab.texts(css(".races b")) == ["12/12", "9/12", "10/12", "12/18", "14/18", "12/30"]
  expect tab.texts(css(".cue .score b")) == [
    "25/37 right", "27/37 right", "23/33 right", "27/37 right",
    "18/27 right", "21/26 right", "14/24 right", "17/28 right",
  ]
}
