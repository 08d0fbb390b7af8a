// Opens inquiries on the page, and judges their heats.
import test_tabs { BrowserTab, css, in_row, wait }
import ../playing { await_pack, call, call_packs, judge_heat, prompt, stall }
import ../rules/inquiry { Inquiry }
import ../rules/judges { hold_inquiry }
import ../samples {
  mixed_race, open_at_heat, open_with_inquiries, open_with_races, save_session, saved_session,
  size_inquiry,
}

with test_tabs

const hold = "Hold an inquiry"
const resume = "Resume inquiry"

fn offers(tab: BrowserTab) -> List<Text> { tab.texts(css(".cue button")) }

fn count(tab: BrowserTab) -> Text { tab.texts(css(".heat-count")).join("") }

fn handed_in(tab: BrowserTab) -> List<Int> {
  saved_session(tab).inquiries.map(it => it.handed_in())
}

test "no card offers an inquiry until race 6 is recorded, and then all four do" {
  set_time_limit(3m)
  tab = open_with_races(List.filled(5, mixed_race))
  expect offers(tab).is_empty()
  tab.click("Start the race")
  call_packs(tab, 2)
  expect offers(tab) == [hold, hold, hold, hold]

  tab.click(in_row("Size", hold))
  expect count(tab) == "Heat 1 of 36" and offers(tab) == [resume, hold, hold, hold]
  tab.click("Start the heat")
  two = await_pack(tab)
  expect two.size == 2
  expect two.any(name => name is "Ox" | "Tiger" | "Dragon" | "Horse")
  expect two.any(name => name is "Rat" | "Rabbit" | "Snake" | "Rooster")
}

test "a heat's banner says who swims against whom, and its river has two animals" {
  set_time_limit(120s)
  (title, matchup) = each(
    ("Size", "Big against small"),
    ("Lanes", "Central against outer"),
    ("Leaps", "Leaper against steady"),
    ("Splashes", "Splasher against quiet"),
  )
  tab = open_with_inquiries([])
  tab.click(in_row(title, hold))
  expect tab.texts(css(".banner > *")) == ["Heat 1 of 36", matchup, "Start the heat"]
  expect tab.name_of(css("canvas"))
    == "Two animals swim from left to right, toward a red and white line."
}

test "picking a heat's winner twice takes it back" {
  set_time_limit(120s)
  tab = open_at_heat(1)
  tab.click("Start the heat")
  winner = await_pack(tab)[..1]
  call(tab, winner)
  expect tab.texts(css(".lane .place")) == ["1", "2"] and tab.is_enabled("Next heat")
  call(tab, winner)
  expect tab.texts(css(".lane .place")) == ["?", "?"] and tab.is_disabled("Next heat")
}

test "the judge picks just the winner, and may change that, by the keyboard alone" {
  set_time_limit(120s)
  tab = open_with_inquiries([size_inquiry(6)])
  tab.press_in(resume, "enter")
  tab.press("enter")
  expect count(tab) == "Heat 7 of 36" and prompt(tab) == "Here comes heat 7. Eyes on the line!"
  two = await_pack(tab)
  expect prompt(tab) == "Whose nose touched 1st? Pick it on the bank."
  expect tab.is_disabled("Next heat")

  tab.press("enter")
  expect tab.texts(css(".lane[aria-pressed=true]")) == ["{two[0]} 1"]
  tab.press("shift+tab")
  tab.press("enter")
  expect tab.texts(css(".lane[aria-pressed=true]")) == ["{two[1]} 1"]
  expect prompt(tab) == "Happy with that winner?" and tab.count(css(".tie")) == 0

  tab.press("enter")
  expect count(tab) == "Heat 8 of 36" and tab.is_focused("Start the heat")
  held = saved_session(tab).inquiries[0]
  index = 6 + (held.picks[6..].find_where(pick => pick is not none) else panic("no pick was saved"))
  expect held.heat(index).pack().swimmers.map(it => "{it.animal.label}") == two
  expect held.picks[index] != held.heat(index).duel.upper()
}

test "the judge can leave between heats, but not during one" {
  set_time_limit(120s)
  tab = open_at_heat(1)
  exits = ["Back to the verdict", "Review race 2", in_row("Lanes", hold), resume]
  tab.click("Start the heat")
  expect exits.all(exit => tab.is_disabled(exit))
  call(tab, await_pack(tab)[..1])
  expect exits.all(exit => tab.is_disabled(exit))
  tab.double_click("Next heat")

  tab.click("Review race 2")
  expect tab.is_visible("Race 2: official result")
  tab.click("Hear the verdict")
  expect tab.is_visible("The Jade Emperor's verdict")
  tab.click(resume)
  expect count(tab) == "Heat 2 of 36"
  tab.click(in_row("Lanes", hold))
  expect count(tab) == "Heat 1 of 36" and tab.is_visible("Central against outer")
  expect tab.is_focused("Start the heat")
}

test "two inquiries go on where they were after a reload, until the judge starts again" {
  set_time_limit(4m)
  tab = open_with_inquiries([size_inquiry(11), hold_inquiry(:lane, 1, _ => :rival, heats: 2)])
  for title in ["Size", "Lanes"] {
    tab.click(in_row(title, resume))
    judge_heat(tab, "Next heat")
    tab.click("Back to the verdict")
  }

  tab.reload()
  expect offers(tab) == [resume, resume, hold, hold]
  tab.click(in_row("Size", resume))
  expect count(tab) == "Heat 13 of 36"
  tab.click(in_row("Lanes", resume))
  expect count(tab) == "Heat 4 of 36"
  expect saved_session(tab).inquiries[0].duels == size_inquiry(0).duels

  tab.click("Back to the verdict")
  tab.click("Judge again")
  expect tab.is_visible("This session's races, photos and inquiries will be cleared.")
  tab.click("New session")
  expect saved_session(tab).inquiries.is_empty() and offers(tab).is_empty()
  save_session(tab, List.filled(5, mixed_race))
  tab.reload()
  tab.click("Start the race")
  call_packs(tab, 2)
  expect offers(tab) == [hold, hold, hold, hold]
}

test "a dropped frame loses only that heat" {
  set_time_limit(120s)
  tab = open_at_heat(10)
  before = saved_session(tab)
  tab.click("Start the heat")
  wait(1600ms)
  stall(tab)
  wait(2s)
  expect tab.is_visible("A frame was dropped") and tab.count(css(".lane")) == 0
  expect tab.has_text(css(".banner"), "so this heat doesn't count")

  tab.click("Rerun the heat")
  expect count(tab) == "Heat 10 of 36" and saved_session(tab) == before
  call(tab, await_pack(tab)[..1])
  tab.click("Next heat")
  expect count(tab) == "Heat 11 of 36" and handed_in(tab) == [10]
}

test "a judge who leaves a stalled heat comes back to a fresh one, with no rerun" {
  set_time_limit(120s)
  tab = open_with_inquiries([])
  tab.click(in_row("Size", hold))
  tab.click("Start the heat")
  wait(1600ms)
  stall(tab)
  expect tab.is_visible("Rerun the heat")

  tab.click("Back to the verdict")
  tab.click(resume)
  expect tab.texts(css(".banner > *")) == ["Heat 1 of 36", "Big against small", "Start the heat"]
  expect not tab.is_visible("Rerun the heat")
}

test "a page that's come back to drops its heat, if the inquiry has moved on" {
  set_time_limit(120s)
  tab = open_at_heat(1)
  tab.click("Start the heat")
  call(tab, await_pack(tab)[..1])
  tab.visit("/?again")
  tab.click(resume)
  judge_heat(tab, "Next heat")
  tab.back()
  expect count(tab) == "Heat 2 of 36" and tab.count(css(".lane")) == 0 and handed_in(tab) == [1]
}

test "a page that missed its inquiry's end, or a new session, doesn't count its heat" {
  set_time_limit(3m)
  since: (Int, List<Inquiry>) =
    each((6, [size_inquiry(36)]), (6, [size_inquiry(0, seed: 2)]), (6, []), (0, []))
  (races, inquiries) = since
  tab = open_at_heat(1)
  tab.click("Start the heat")
  call(tab, await_pack(tab)[..1])
  save_session(tab, List.filled(races, mixed_race), inquiries: inquiries, is_heard: false)
  before = saved_session(tab)
  tab.click("Next heat")
  expect saved_session(tab) == before
  expect tab.is_visible("Race 1 of 6") == before.scorecards.is_empty()
}

test "a whole inquiry counts each duel once each way, through a stall, a reload and a trip back" {
  set_time_limit(8m)
  tab = open_with_inquiries([])
  tab.click(in_row("Lanes", hold))
  for number in 1..=36 {
    if number is 10 | 20 | 30 {
      tab.click("Start the heat")
      wait(1600ms)
      if number == 10 { stall(tab) } else { call(tab, await_pack(tab)[1..]) }
      if number == 20 { tab.reload() }
      if number == 30 { tab.visit("/?again") }
      tab.click(resume)
    }

    expect count(tab) == "Heat {number} of 36"
    judge_heat(tab, if number < 36 { "Next heat" } else { "Hear the finding" })
    if number == 30 { tab.back() }
  }

  expect tab.texts(css(".bar b")) == List.filled(6, "3/6") and tab.count(css(".mistake")) == 18
}
