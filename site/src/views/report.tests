import test_tabs { BrowserTab, css, in_row, wait }
import ../playing { await_pack, call }
import ../rules/bias { Cue }
import ../rules/inquiry { Inquiry }
import ../rules/judges { hold_inquiry, pick_for_bars }
import ../samples { open_with_inquiries }

with test_tabs

fn open_finding(held: Inquiry) -> BrowserTab {
  tab = open_with_inquiries([held])
  tab.click("See the finding")
  tab
}

fn bars(tab: BrowserTab) -> Text { tab.texts(css(".bar b")).join(" ") }

fn first_seed(cue: Cue, suits: fn(Inquiry) -> Bool) -> u64 {
  for seed in 0..500 {
    if suits(Inquiry(cue, u64(seed))) { return u64(seed) }
  }

  panic("no draw suits")
}

test "neither a perfect judge nor one who always picks the upper lane has a clear bias" {
  tab = open_with_inquiries([
    hold_inquiry(:size, 1, heat => heat.winner),
    hold_inquiry(:lane, 1, heat => heat.duel.upper()),
  ])
  tab.click(in_row("Size", "See the finding"))
  expect tab.texts(css(".report h2")) == ["No clear bias"]
  expect bars(tab) == "6/6 6/6 6/6 0/6 0/6 0/6" and tab.count(css(".mistake")) == 0
  expect tab.has_text(css(".mistakes"), "No mistakes.")

  tab.click(in_row("Lanes", "See the finding"))
  expect tab.texts(css(".report h2")) == ["No clear bias"] and tab.is_focused(css(".report h2"))
  expect bars(tab) == "3/6 3/6 3/6 3/6 3/6 3/6" and tab.count(css(".mistake")) == 18
}

test "nothing is shown until the 36th heat, and then the finding changes no verdict" {
  set_time_limit(3m)
  held = hold_inquiry(:leap, 1, _ => :suspect, heats: 35)
  tab = open_with_inquiries([held], races: judges.play_session(1, 0.0, _ => 0).scorecards)
  of_races = css(".races, .finale, .rounds, .cue h3, .cue .score, .biased")
  before = tab.texts(of_races)
  of_inquiry = css(".desk .score, .bar, .photo, .mistake, .report, .finding")
  for _ in 0..2 {
    tab.reload()
    tab.click("Resume inquiry")
    expect tab.is_visible("Heat 36 of 36")
    expect tab.count(of_inquiry) == 0 and not tab.screen().contains("You favor")
  }

  tab.click("Start the heat")
  call(tab, await_pack(tab).filter(name => name == held.duels[17].suspect.animal.label))
  expect tab.count(of_inquiry) == 0
  tab.click("Hear the finding")
  finding = "You favor last-second leapers by about 6.0 frames"
  expect tab.texts(css(".report h2")) == [finding] and tab.is_focused(css(".report h2"))
  expect bars(tab) == "6/6 6/6 6/6 6/6 6/6 6/6"
  expect tab.texts(css(".offer")) == [
    "Hold an inquiry",
    "Hold an inquiry",
    "Inquiry {finding} See the finding",
    "Hold an inquiry",
  ]

  tab.click("Back to the verdict")
  expect tab.texts(of_races) == before
  expect tab.is_visible("No bias was found in you.") and tab.has_text(css(".summary"), "102 of 102")
}

test "a card gains the finding even where its own verdict differs" {
  held = hold_inquiry(:splash, 1, _ => :rival)
  tab = open_with_inquiries([held], races: samples.recast_races())
  expect tab.texts(css(".cue:last-child h3, .finding"))
    == ["You favor splashers", "Inquiry You favor quiet swimmers by about 6.0 frames"]
}

test "the finding has six bars, and each mistaken heat opens its photo" {
  set_time_limit(120s)
  seed = first_seed(:splash, it => it.duels[0].suspect.animal == :pig and it.duels[0].has(:dog))
  duels = Inquiry(:splash, seed).duels
  tab = open_finding(
    hold_inquiry(:splash, seed, it => pick_for_bars([6, 6, 5, 4, 3, 1], duels, it))
  )
  expect tab.texts(css(".report h2, .summary")) == [
    "You favor splashers by about 2.3 frames",
    "You picked the splasher in 25 of 36 heats. It won 18.",
  ]
  expect tab.texts(css(".bar")) == [
    "When it won by 5 frames 6/6", "When it won by 3 frames 6/6", "When it won by 1 frame 5/6",
    "When it lost by 1 frame 4/6", "When it lost by 3 frames 3/6", "When it lost by 5 frames 1/6",
  ]
  widths = tab.bounding_boxes(css(".bar .fill")).map(box => box.width)
  expect (widths[4] / widths[0]).is_near(0.5, 0.01)

  mistake = "Dog beat Pig by 5 frames. You gave it to Pig."
  expect tab.count(css(".mistake")) == 9
  expect tab.texts(css(".mistakes li", showing: "by 5 frames")) == ["{mistake} splashed"]
  tab.click(mistake)
  wait(4s)
  expect tab.texts(css(".entrant b, .touch")) == ["Pig", "2nd frame 101", "Dog", "1st frame 96"]
  tab.press("escape")
  expect tab.count(css(".photo")) == 0 and tab.is_focused(mistake)

  tab.click(css(".mistakes li:last-child button"))
  wait(4s)
  expect tab.texts(css(".touch")) == ["2nd frame 97", "1st frame 96"]
}

test "a lean that rests on the Rat isn't named" {
  seed = first_seed(:size, held => held.duels.count(it => it.has(:rat)) == 5)
  tab = open_finding(hold_inquiry(:size, seed, it => if it.duel.has(:rat) {
    :rival
  } else {
    it.winner
  }))

  expect tab.texts(css(".report h2, .summary, .finding")) == [
    "No clear bias",
    "Too much rests on the Rat.",
    "You picked the big one in 13 of 36 heats. It won 18.",
    "Inquiry No clear bias Too much rests on the Rat.",
  ]
}

test "a finding with 36 mistakes fits a phone, and so does a photo" {
  set_time_limit(3m)
  (width, height) = each((320, 640), (568, 320), (667, 320), (844, 390))
  tab = open_finding(hold_inquiry(:lane, 1, it => if it.winner == :rival {
    :suspect
  } else {
    :rival
  }))

  tab.resize(width, height)
  expect tab.count(css(".mistake")) == 36 and not tab.overflows_horizontally(css("html, .report"))

  tab.click(css(".mistakes li:last-child button"))
  wait(4s)
  expect not tab.overflows_horizontally(css(".heat-photo, .photo"))

  // A dialog doesn't scroll with the page, so it isn't allowed the pixel that `fits` allows.
  for box in tab.bounding_boxes(css(".photo, .winder, .title")) {
    expect box.y >= 0.0 and box.y + box.height <= F64(height)
  }
}
