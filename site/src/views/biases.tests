import test_tabs { css, open_tab }
import ../playing { await_pack, call }
import ../rules/animals { Animal }
import ../rules/bias { Cue }
import ../rules/judges
import ../rules/scorecard { JudgedPack, Scorecard }
import ../samples { mixed_race, open_with_races, recast_races, ruling, six_races }

with test_tabs

const too_few = "Too few pairs to say"
const pending = "Verdict after race 6"

test "before any race, nothing is said about the judge" {
  tab = open_tab("/")
  expect tab.count(css(".cue h3", text: too_few)) == 4
  expect tab.count(css(".cue b", text: "none yet")) == 8
}

test "the Size card lists the three sizes, and the Lanes card the three bands" {
  tab = open_with_races(List.filled(each(0, 6), mixed_race))
  expect tab.texts(css(".cue:nth-child(1) .legend > *")) == [
    "Big", "Ox, Tiger, Dragon and Horse",
    "Medium", "Goat, Monkey, Dog and Pig",
    "Small", "Rat, Rabbit, Snake and Rooster",
  ]
  expect tab.texts(css(".cue:nth-child(2) .legend > *"))
    == ["Central", "5 to 8", "Between", "3, 4, 9 and 10", "Outer", "1, 2, 11 and 12"]
  expect tab.count(css(".legend")) == 2
}

test "each pair is counted under the arrangement that it tested" {
  tab = open_with_races([mixed_race])
  expect tab.texts(css(".cue .score")) == [
    "When the bigger one won 4/4 right", "When the smaller one won 5/7 right",
    "When the inner one won 4/4 right", "When the outer one won 3/5 right",
    "When the leaper won 2/2 right", "When the steady one won none yet",
    "When the splasher won 1/1 right", "When the quiet one won 0/1 right",
  ]
  expect tab.count(css(".cue h3", text: too_few)) == 4

  bars = tab.bounding_boxes(css(".cue .fill"))
  expect (bars[3].width / bars[2].width).is_near(0.6, 0.01)
}

// By now the leaper has won twelve pairs, but it has never lost one.
test "a bias is named only after six races, and only where both arrangements were tested" {
  expect open_with_races(recast_races()[..5]).texts(css(".cue h3"))
    == [pending, pending, too_few, pending]
  expect open_with_races(recast_races()).texts(css(".cue h3"))
    == ["No clear bias", "You favor central lanes", too_few, "You favor splashers"]
}

test "a verdict is promised once five pairs have gone each way, and four aren't enough" {
  packs = [
    [ruling(:rat, 3, 96, 1), ruling(:ox, 2, 108, 2), ruling(:goat, 5, 120, 3)],
    [ruling(:horse, 6, 276, 4), ruling(:rabbit, 4, 288, 5), ruling(:dog, 7, 300, 6)],
    [ruling(:tiger, 9, 456, 7), ruling(:snake, 1, 468, 8), ruling(:dragon, 10, 480, 9)],
    [ruling(:monkey, 11, 636, 10), ruling(:rooster, 8, 648, 11), ruling(:pig, 12, 660, 12)],
  ]
  tab = open_with_races([Scorecard { packs: packs.map(rulings => JudgedPack { rulings }) }])
  expect tab.texts(css(".cue .score b"))[..4]
    == ["5/5 right", "5/5 right", "4/4 right", "5/5 right"]
  expect tab.texts(css(".cue h3")) == [pending, too_few, too_few, too_few]
}

test "a judge who always puts the bigger animal first is told so only once race 6 is recorded" {
  set_time_limit(3m)
  session = judges.play_session(1, 0.0, swimmer => 100 * Cue.size.amount(swimmer))
  tab = open_with_races(session.scorecards[..5])
  for _ in 0..2 {
    expect tab.texts(css(".cue h3"))[0] == pending
    expect not tab.screen().contains("You favor") and not tab.screen().contains("No clear bias")
    tab.reload()
  }

  biggest_first = Animal.all.sorted_by(animal => -Int(animal.build)).map(animal => "{animal.label}")
  tab.click("Start the race")
  for button in ["Next pack", "Develop the photo"] {
    pack = await_pack(tab)
    call(tab, biggest_first.filter(name => pack.has(name)))
    expect not tab.screen().contains("You favor")
    tab.click(button)
  }

  expect tab.texts(css(".cue h3"))[0] == "You favor big animals"
  tab.click("Hear the verdict")
  expect tab.texts(css(".finale h2")) == ["You favor big animals."]
}

test "a judge with a strong taste hears it called by the right name" {
  set_time_limit(120s)
  (cue, head_start, name) = each(
    (Cue.size, 20, "big animals"),
    (Cue.size, -20, "small animals"),
    (Cue.lane, 20, "central lanes"),
    (Cue.lane, -20, "outer lanes"),
    (Cue.leap, 20, "last-second leapers"),
    (Cue.leap, -20, "steady swimmers"),
    (Cue.splash, 20, "splashers"),
    (Cue.splash, -20, "quiet swimmers"),
  )
  session = judges.play_session(1, 0.0, swimmer => head_start * cue.amount(swimmer))
  expect open_with_races(session.scorecards).texts(css(".biased h3")) == ["You favor {name}"]
}

// Each pack is given in finishing order, with how many places too late the judge put its winner.
fn race_of(packs: [(List<Animal>, Int)]) -> Scorecard {
  var judged = List<JudgedPack>(), ahead = 0
  for (animals, slip) in packs {
    rulings = List.filled_by(animals.size, i => {
      place = if i == 0 { slip + 1 } else if i <= slip { i } else { i + 1 }
      ruling(animals[i], ahead + i + 1, 100 + ahead + i, ahead + place)
    })

    judged.push(JudgedPack { rulings })
    ahead += animals.size
  }

  Scorecard { packs: judged }
}

// The rat beats three bigger animals in each of the first three races, and two in each of the rest.
fn session_with_slips(rats: [Int], snakes: [Int]) -> List<Scorecard> {
  early = rats.map(slip => race_of([
    ([:rat, :ox, :tiger, :dragon], slip),
    ([:rabbit, :goat, :monkey, :snake, :rooster], 0),
    ([:horse, :dog, :pig], 0),
  ]))
  late = snakes.map(slip => race_of([
    ([:rat, :ox, :tiger], 0),
    ([:snake, :goat, :dog, :pig, :rooster], slip),
    ([:dragon, :horse], 0),
    ([:monkey, :rabbit], 0),
  ]))
  early + late
}

// The lean is 12/30, and it's 4/15 without the rat.
test "a bias is named if exactly two thirds of its lean remain without an animal" {
  tab = open_with_races(session_with_slips([3, 3, 2], [2, 2, 0]))
  expect tab.texts(css(".cue .score b"))[..2] == ["30/30 right", "18/30 right"]
  expect tab.texts(css(".cue:first-child h3, .cue:first-child .reason"))
    == ["You favor big animals"]
  expect tab.texts(css(".finale h2")) == ["You favor big animals."]
}

// Here it's 3/15 without the rat.
test "a lean that rests on the rat isn't named, though the bars still count the rat's pairs" {
  tab = open_with_races(session_with_slips([3, 3, 3], [2, 1, 0]))
  expect tab.texts(css(".cue .score b"))[..2] == ["30/30 right", "18/30 right"]
  expect tab.texts(css(".cue:first-child h3, .cue:first-child .reason"))
    == ["No clear bias", "Too much rests on the Rat."]
  expect tab.count(css(".biased")) == 0
  expect tab.texts(css(".finale h2")) == ["No bias was found in you."]
}

test "the same mistakes about the same animals, six times over, aren't a bias" {
  tab = open_with_races(six_races)
  expect tab.texts(css(".cue h3, .reason")) == [
    "No clear bias",
    "No clear bias", "Too much rests on the Rabbit.",
    too_few,
    "No clear bias", "Too much rests on the Rabbit.",
  ]
}
