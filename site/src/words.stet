// The page's wording for numbers and results.
import ./rules/animals { Animal, Build }
import ./rules/bias { Cue, Verdict }
import ./rules/finding { Finding }
import ./rules/scorecard { Pair, Score }

// This is right for the twelve places.
pub table ordinal(place: Int) -> Text {
  1    => "1st"
  2    => "2nd"
  3    => "3rd"
  else => "{place}th"
}

pub fn frames(count: Int) -> Text { count.with_noun("frame", "frames") }

pub fn describe_mistake(pair: Pair) -> Text {
  (earlier, later) = (pair.earlier.swimmer.animal.label, pair.later.swimmer.animal.label)
  truth = if pair.margin() == 0 {
    "{earlier} and {later} tied."
  } else {
    "{earlier} beat {later} by {frames(pair.margin())}."
  }

  if pair.earlier.called == pair.later.called { return "{truth} You called a tie." }
  "{truth} You gave it to {if pair.earlier.called < pair.later.called { earlier } else { later }}."
}

// Each way in which the true loser of a mistaken pair differed from the winner.
pub fn lures(pair: Pair) -> List<Text> {
  if pair.margin() == 0 { return [] }
  differences = Cue.all.filter(cue => cue.winners_excess(pair) != 0)
  differences.map(cue => lure(cue, cue.winners_excess(pair) < 0))
}

table lure(cue: Cue, loser_has_more: Bool) -> Text {
  :size   | true  => "bigger"
  :size   | false => "smaller"
  :lane   | true  => "more central"
  :lane   | false => "further out"
  :leap   | true  => "leapt"
  :leap   | false => "steady"
  :splash | true  => "splashed"
  :splash | false => "quiet"
}

pub table cue_title(cue: Cue) -> Str {
  :size   => "Size"
  :lane   => "Lanes"
  :leap   => "Leaps"
  :splash => "Splashes"
}

pub table matchup(cue: Cue) -> Str {
  :size   => "Big against small"
  :lane   => "Central against outer"
  :leap   => "Leaper against steady"
  :splash => "Splasher against quiet"
}

pub table suspect(cue: Cue) -> Str {
  :size   => "big one"
  :lane   => "central one"
  :leap   => "leaper"
  :splash => "splasher"
}

// The two arrangements: the animal with more of the cue won, and the one with less did.
pub table arrangements(cue: Cue) -> (Text, Text) {
  :size   => ("When the bigger one won", "When the smaller one won")
  :lane   => ("When the inner one won", "When the outer one won")
  :leap   => ("When the leaper won", "When the steady one won")
  :splash => ("When the splasher won", "When the quiet one won")
}

// Who has how much of a cue, from most to least. A leap or a splash speaks for itself.
pub fn legend(cue: Cue) -> List<(Text, Text)> {
  match cue {
    :size => [
      ("Big", animals_of(:big)), ("Medium", animals_of(:medium)), ("Small", animals_of(:small)),
    ]
    :lane => [("Central", "5 to 8"), ("Between", "3, 4, 9 and 10"), ("Outer", "1, 2, 11 and 12")]
    :leap | :splash => []
  }
}

fn animals_of(build: Build) -> Text {
  listed(Animal.all.filter(animal => animal.build == build).map(animal => "{animal.label}"))
}

// This is the only place where a bias gets a name.
pub table favorite(cue: Cue, verdict: Verdict) -> Text? {
  :size   | :favors_more => "big animals"
  :size   | :favors_less => "small animals"
  :lane   | :favors_more => "central lanes"
  :lane   | :favors_less => "outer lanes"
  :leap   | :favors_more => "last-second leapers"
  :leap   | :favors_less => "steady swimmers"
  :splash | :favors_more => "splashers"
  :splash | :favors_less => "quiet swimmers"
  _       | _            => none
}

pub proof fn only_a_found_bias_is_named(cue: Cue, verdict: Verdict) {
  claim (favorite(cue, verdict) is not none) == (verdict is :favors_more | :favors_less)
}

pub fn reason(verdict: Verdict) -> Text? {
  if verdict is :rests_on(animal) { "Too much rests on the {animal.label}." } else { none }
}

pub fn describe_finding(found: Finding) -> Text {
  name = favorite(found.cue, found.verdict()) else return "No clear bias"
  "You favor {name} by about {found.sway() / 10}.{found.sway() % 10} frames"
}

pub fn honor(score: Score) -> Str {
  if score.right * 100 >= score.total * 90 { return "Eye of Heaven" }
  if score.right * 100 >= score.total * 75 { return "Keeper of the Calendar" }
  if score.right * 100 >= score.total * 60 {
    "Clerk of the Riverbank"
  } else {
    "Ferryman's Apprentice"
  }
}

pub fn listed(items: [Text]) -> Text {
  if items.size < 2 { return items.join("") }
  "{items[..items.size - 1].join(", ")} and {items[items.size - 1]}"
}

expect listed(["a"]) == "a" and listed(["a", "b", "c"]) == "a, b and c"
