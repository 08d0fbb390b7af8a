import random
import ../words
import ./animals { Animal }
import ./judges { hold_inquiry, pick_for_bars }

fn found(held: Inquiry) -> Finding { finding_of(held) else panic("the inquiry isn't finished") }

fn bars(finding: Finding) -> Text {
  finding.bars().map(bar => "{bar.picked}/{bar.total}").join(" ")
}

test "a judge who calls all 36 rightly has no clear bias" (cue: Cue, seed: u64) {
  finding = found(hold_inquiry(cue, seed, heat => heat.winner))
  expect bars(finding) == "6/6 6/6 6/6 0/6 0/6 0/6"
  expect finding.verdict() == :unclear and finding.mistakes().is_empty()
}

test "a judge who always picks the upper lane has no clear bias" (cue: Cue, seed: u64) {
  finding = found(hold_inquiry(cue, seed, heat => heat.duel.upper()))
  expect bars(finding) == "3/6 3/6 3/6 3/6 3/6 3/6"
  expect finding.verdict() == :unclear and finding.mistakes().size == 18
}

test "there's no finding until the 36th heat is handed in" {
  heats = each(0..=36)
  expect (finding_of(hold_inquiry(:leap, 1, _ => :suspect, heats: heats)) is none) == (heats < 36)
}

test "a judge who always picks one side hears it called by the right name" {
  (cue, side, name) = each(
    (Cue.size, Side.suspect, "big animals"),
    (Cue.size, Side.rival, "small animals"),
    (Cue.lane, Side.suspect, "central lanes"),
    (Cue.lane, Side.rival, "outer lanes"),
    (Cue.leap, Side.suspect, "last-second leapers"),
    (Cue.leap, Side.rival, "steady swimmers"),
    (Cue.splash, Side.suspect, "splashers"),
    (Cue.splash, Side.rival, "quiet swimmers"),
  )
  expect words.describe_finding(found(hold_inquiry(cue, 1, _ => side)))
    == "You favor {name} by about 6.0 frames"
}

test "25 picks of the splasher are a sway of 2.3 frames" (seed: u64) {
  duels = Inquiry(:splash, seed).duels
  finding =
    found(hold_inquiry(:splash, seed, heat => pick_for_bars([6, 6, 5, 4, 3, 1], duels, heat)))
  expect bars(finding) == "6/6 6/6 5/6 4/6 3/6 1/6"
  expect words.describe_finding(finding) == "You favor splashers by about 2.3 frames"
  expect finding.mistakes().map(heat => heat.duel.margin) == [5, 3, 3, 3, 1, 1, 1, 1, 1]
}

test "five mistakes for one side, with no animal in two, are a bias, and four aren't" {
  (count, side, picks, wording) = each(
    (6, Side.suspect, 24, "You favor splashers by about 2.0 frames"),
    (5, Side.suspect, 23, "You favor splashers by about 1.7 frames"),
    (4, Side.suspect, 22, "No clear bias"),
    (4, Side.rival, 14, "No clear bias"),
    (5, Side.rival, 13, "You favor quiet swimmers by about 1.7 frames"),
  )
  var slips = List<Duel>()
  for next in Inquiry(:splash, 1).duels {
    is_apart = slips.all(it => not it.has(next.suspect.animal) and not it.has(next.rival.animal))
    if is_apart and slips.size < count { slips.push(next) }
  }

  finding =
    found(hold_inquiry(:splash, 1, heat => if slips.has(heat.duel) { side } else { heat.winner }))
  expect finding.suspect_picks() == picks and words.describe_finding(finding) == wording
}

test "always picking the Rat, in its five duels, is a lean that rests on the Rat" (seed: u64) {
  held = hold_inquiry(:size, seed, heat => if heat.duel.has(:rat) { :rival } else { heat.winner })
  has_five = held.duels.count(it => it.has(:rat)) == 5
  expect found(held).suspect_picks() == if has_five { 13 } else { 14 }
  expect found(held).verdict() == if has_five { :rests_on(:rat) } else { :unclear }
}

// A slow model, from the picks alone. Every duel went once each way, so a lean is the picks that
// are over half, as a share of the duels.
fn model_verdict(held: Inquiry) -> Verdict {
  picked = held.picks.count(pick => pick == Side.suspect)
  if 14 <= picked <= 22 { return :unclear }

  favored = if picked > 22 { Side.suspect } else { Side.rival }
  var verdict = if picked > 22 { Verdict.favors_more } else { Verdict.favors_less }
  var least = F64((picked - 18).abs()) / 18.0 * 2.0 / 3.0
  for animal in Animal.all {
    var duels = 0, picks = 0
    for i, it in held.duels {
      if it.suspect.animal == animal or it.rival.animal == animal { continue }
      duels += 1
      picks += held.picks[2 * i..2 * i + 2].count(pick => pick == favored)
    }

    left = F64(picks - duels) / F64(duels)
    if left < least - 1e-12 { (verdict, least) = (:rests_on(animal), left) }
  }

  verdict
}

// There are 250 for each cue. As in a race, the judge sees each touch give or take `noise` frames,
// and the suspect's `sway` frames early.
fn hear_1000_inquiries(noise: F64, sway: Int) -> List<Finding> {
  var eye = random.new(-1)
  List.filled_by(1000, seed => {
    held = hold_inquiry(Cue.all[seed % 4], u64(seed), heat => {
      suspect = F64(heat.duel.swimmer(:suspect, heat.winner).finish - sway) + noise * eye.normal()
      rival = F64(heat.duel.swimmer(:rival, heat.winner).finish) + noise * eye.normal()
      if suspect < rival { :suspect } else { :rival }
    })

    expect found(held).verdict() == model_verdict(held)
    found(held)
  })
}

// README.md gives these figures, and those of the next test, so change it if they change.
test "how many guessers and fair judges in 1,000 an inquiry tells of a bias" {
  set_time_limit(3m)
  (noise, told) = each((1000.0, 61), (3.0, 52))
  findings = hear_1000_inquiries(noise, 0)
  expect findings.count(it => it.verdict() is :favors_more | :favors_less) == told
}

test "how many swayed judges in 1,000 an inquiry catches, and the median sway that they're told" {
  set_time_limit(3m)
  (sway, told, reading) = each((1, 128, 20), (3, 757, 27), (5, 988, 37), (8, 1000, 53))
  findings = hear_1000_inquiries(3.0, sway)
  readings = findings.filter(it => it.verdict() == :favors_more).map(it => it.sway()).sorted()
  expect (readings.size, readings[readings.size / 2]) == (told, reading)
}
