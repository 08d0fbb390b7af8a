import test_tabs { BrowserTab, TestColor, css, open_tab, wait }
import ./measuring { painted_colors }
import ./playing { await_pack, call, call_packs, count_frames, wait_frames }
import ./rules/judges { hold_inquiry }
import ./samples { mixed_race, open_with_inquiries, open_with_races }
import ./words

with test_tabs

// README.md shows this, so change it if the answers change.
test "a judge who calls race 1 from the top lane down gets README.md's score and mistake" {
  set_time_limit(3m)
  tab = open_tab("/")
  tab.click("Start the race")
  call_packs(tab, 4)
  expect tab.texts(css(".result h2")) == ["7 of 12 close pairs right"]
  expect tab.texts(css(".mistakes li"))
    == ["✗ Rabbit beat Monkey by 12 frames. You gave it to Monkey. bigger"]
}

test "every screen fits a phone" {
  races = each(0, 1, 6)
  tab = open_with_races(List.filled(races, mixed_race))
  tab.resize(360, 700)
  expect not tab.overflows_horizontally(css("html"))
  if races > 0 {
    tab.click("Review race 1")
    expect not tab.overflows_horizontally(css("html, .finishers, [role=tablist]"))
  }
}

// The colors on the finish line in one lane, at a swimmer's and a leaper's nose height.
fn line_colors(tab: BrowserTab, lane: Int) -> List<TestColor> {
  level = 56.0 + 46.0 * F64(lane)
  painted_colors(tab, [(761.5, level), (761.5, level - 10.0)])
}

test "the nose that's seen to touch first is the one that wins, through a whole race" {
  set_time_limit(3m)
  tab = open_with_races([])
  count_frames(tab)
  lanes = List.filled_by(12, i => i + 1)
  clear = lanes.map(lane => line_colors(tab, lane))

  // The winner reaches the line's edge on frame 96, and then crosses it.
  tab.click("Start the race")
  wait_frames(96)
  expect lanes.map(lane => line_colors(tab, lane)) == clear
  wait_frames(4)
  crossed = lanes.filter(lane => line_colors(tab, lane) != clear[lane - 1])
  expect crossed.size == 1

  var called = List<Text>()
  for button in ["Next pack", "Next pack", "Next pack", "Develop the photo"] {
    pack = await_pack(tab)
    call(tab, pack)
    called.append(pack)
    tab.double_click(button)
  }

  names = tab.texts(css(".result .animal"))
  rows = tab.texts(css(".result tbody tr"))
  expect names.size == 12 and rows[0].starts_with("1 {names[0]} 96 ")
  for i, name in called {
    row = rows[names.find(name) else panic("{name} isn't in the result")]
    expect row.contains(" {words.ordinal(i + 1)} ")
  }

  tab.click(css("[role=tab]", showing: "Pack 1"))
  wait(4s)
  expect tab.texts(css(".entrant")).has("{names[0]} lane {crossed[0]}")
  expect tab.texts(css(".race.done b")) == ["{12 - swapped_pairs(called, names)}/12"]
  tab.click("Next race")
  expect tab.is_visible("Race 2 of 6")
}

fn swapped_pairs(called: [Text], truth: [Text]) -> Int {
  var swapped = 0
  for i, name in called {
    beaten_by = truth[..truth.find(name) else panic("{name} didn't finish")]
    swapped += called[i + 1..].count(later => beaten_by.has(later))
  }

  swapped
}

test "clicking about at random among races breaks nothing" {
  set_time_limit(3m)
  tab = open_with_races([mixed_race])
  tab.set_frame_rate(10)
  tab.run_random_steps(40)
}

test "clicking about at random among inquiries breaks nothing" {
  set_time_limit(3m)
  tab = open_with_inquiries([
    hold_inquiry(:size, 1, _ => :rival),
    hold_inquiry(:leap, 1, _ => :rival, heats: 35),
  ])
  tab.set_frame_rate(25)
  tab.run_random_steps(40)
}
