import test_tabs { BrowserTab, TestColor, css, wait }
import ../measuring { painted_color, painted_colors, painted_x }
import ../rules/judges
import ../samples { mixed_race, open_with_races }

with test_tabs

fn open_pack(number: Int) -> BrowserTab {
  tab = open_with_races([mixed_race])
  tab.click("Review race 1")
  tab.click(css("[role=tab]", showing: "Pack {number}"))
  tab
}

// Whether anything but background shows at a swimmer's or a leaper's nose height, at `x` in one of
// three rows.
fn shows_animal(tab: BrowserTab, x: F64, row: Int) -> Bool {
  level = 121.0 + 144.0 * F64(row)
  not painted_colors(tab, [(x, level), (x, level - 52.0)]).all(is_background)
}

fn is_background(color: TestColor) -> Bool {
  [0x2a7d88, 0x308590, 0xf6c445, 0xfbdf8f].has(color.r * 0x10000 + color.g * 0x100 + color.b)
}

test "each nose first shows in the slice for its own frame" {
  set_time_limit(120s)
  for i, pack in mixed_race.packs {
    tab = open_pack(i + 1)
    for row, ruling in pack.rulings {
      // Ten frames on, that's the eleventh slice from the line, which runs from 368 to 376.
      tab.type("Frame", "{ruling.swimmer.finish + 10}")
      expect shows_animal(tab, 371.0, row)
      expect not shows_animal(tab, 379.0, row)
    }

    tab.close()
  }
}

test "winding back takes the later slices off the film" {
  tab = open_pack(2)
  wait(4s)
  expect is_background(painted_color(tab, 940.0, 50.0))
  tab.type("Frame", "250")
  expect not is_background(painted_color(tab, 940.0, 50.0))
}

test "places appear on the frame of the touch, and a tie shares one" {
  tab = open_pack(3)
  tab.type("Frame", "419")
  expect tab.count(css(".touch")) == 0
  tab.type("Frame", "420")
  wait(5s)
  expect tab.texts(css(".touch")) == ["7th frame 420", "7th frame 420"]
  tab.type("Frame", "425")
  expect tab.texts(css(".touch b")) == ["7th", "7th", "9th"]
}

test "the photo develops by itself, and can be replayed" {
  tab = open_pack(1)
  wait(4s)
  expect tab.texts(css(".touch")) == ["2nd frame 100", "1st frame 96", "3rd frame 104"]
  expect tab.texts(css(".entrant")) == ["Ox lane 1", "Rat lane 2", "Goat lane 6"]
  tab.double_click("Replay")
  expect tab.texts(css(".counter")) == ["Frame 79"]
  wait(4s)
  expect tab.texts(css(".counter")) == ["Frame 162"]
}

test "a fully developed photo hints that winding back shows the swimmers" {
  tab = open_pack(1)
  expect tab.count(css(".hint")) == 0
  wait(4s)
  expect tab.texts(css(".hint")) == ["Wind back to see swimmers"]
  tab.type("Frame", "100")
  expect tab.count(css(".hint")) == 0
}

test "the hint stays on the replay's side, and covers no name, even in a pack of six" {
  set_time_limit(120s)
  tab = open_with_races(judges.play_session(1, 0.0, _ => 0).scorecards)
  tab.click("Review race 6")
  tab.press_in("Frame", "end")
  for width in [320, 390, 641, 897, 1920] {
    tab.resize(width, 844)
    (frame, hint) = (tab.bounding_box(css(".photo")), tab.bounding_box(css(".hint")))
    expect frame.x <= hint.x and hint.x + hint.width <= frame.x + 0.301 * frame.width
    expect hint.y + hint.height <= frame.y + frame.height + 0.1
    expect not tab.overflows_horizontally(css(".hint"))
    expect not tab.bounding_boxes(css(".entrant")).any(name => name.overlaps(hint))
  }
}

test "just the slices of touches are lit, and each place sits beside its own" {
  tab = open_pack(1)
  tab.type("Frame", "106")

  // Slices are 8 wide, and the one for frame 106 ends at 296.
  lit = List.filled_by(12, i => 94 + i).filter(frame => {
    painted_color(tab, F64(292 + 8 * (106 - frame)), 36.0).r > 200
  })

  expect lit == [96, 100, 104]

  tags = tab.bounding_boxes(css(".touch"))
  for row, edge in [344.0, 376.0, 312.0] { expect edge < painted_x(tab, tags[row].x) < edge + 8.0 }
}

fn expect_places_in_view(tab: BrowserTab) {
  frame = tab.bounding_box(css(".photo"))
  for tag in tab.bounding_boxes(css(".touch")) { expect tag.x + tag.width <= frame.x + frame.width }
}

test "on a phone, the first race's last photo shows all of its winner's place" {
  tab = open_with_races(judges.play_session(1, 0.0, _ => 0).scorecards)
  tab.resize(360, 700)
  tab.click("Review race 1")
  tab.click("Pack 4 ✓")
  wait(4s)
  expect_places_in_view(tab)
}

// The last pack has the longest labels, and from a width of 641 they give the frame too.
test "every round's developed photo shows all of its places, at any width" {
  set_time_limit(3m)
  cards = judges.play_session(1, 0.0, _ => 0).scorecards
  tab = open_with_races(cards)
  for i, card in cards {
    tab.click("Review race {i + 1}")
    tab.click("Pack {card.packs.size} ✓")
    wait(4s)
    for width in [320, 641, 897, 1920] {
      tab.resize(width, 700)
      expect_places_in_view(tab)
    }
  }
}

test "the ruler's numbers come onto the film with their slices, and stay under them" {
  tab = open_pack(1)
  tab.resize(each(390, 1280), 844)
  tab.type("Frame", "99")
  expect tab.texts(css(".ruler span")) == ["90"]
  tab.type("Frame", "110")
  expect tab.texts(css(".ruler span")) == ["90", "100", "110"]

  // The slice for frame 110 runs from 288 to 296.
  for i, number in tab.bounding_boxes(css(".ruler span")) {
    middle = painted_x(tab, number.x + number.width / 2.0)
    expect middle.is_near([452.0, 372.0, 292.0][i], 1.0)
  }
}

test "the film's caption is shortened on a phone" {
  tab = open_pack(1)
  expect tab.texts(css(".captions > span"))
    == ["Replay", "Film: one slice of the line for each frame"]
  tab.resize(390, 844)
  expect tab.texts(css(".captions > span")) == ["Replay", "Film: one slice for each frame"]
}

// Their lines have no leading, so a box is as high as its text is large.
test "captions and ruler numbers are 11 pixels or more, and are whole and apart" {
  set_time_limit(3m)

  // Ten delays put the numbers at every distance from the film's ends.
  delay = each(0..10)
  var card = copy mixed_race
  for edit ruling in card.packs[3].rulings { ruling.swimmer.finish += delay }
  tab = open_with_races([card])
  tab.click("Review race 1")
  tab.click("Pack 4 ✗")
  tab.press_in("Frame", "end")
  for width in [320, 390, 641, 897] {
    tab.resize(width, 844)
    frame = tab.bounding_box(css(".photo"))
    labels = tab.bounding_boxes(css(".captions > span, .ruler span"))
    expect labels.size >= 9
    for i, label in labels {
      expect label.height >= 11.0
      expect frame.x <= label.x and label.x + label.width <= frame.x + frame.width
      expect frame.y <= label.y and label.y + label.height <= frame.y + frame.height
      expect not labels[..i].any(other => other.overlaps(label))
    }
  }
}
