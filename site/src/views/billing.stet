// How a race and a heat are each presented on the river. All that differs between them is here, so
// the course never has to ask which it's showing.
import ../rules/inquiry { Inquiry, heat_count }
import ../rules/lineup { Round, rounds }
import ../words

pub data Billing {
  noun: Literal,
  // The banner has these before the start.
  count: Text,
  title: Text,
  detail: Text?,
  // Whether the count stays up in the sky once the banner has gone.
  keeps_count: Bool,
  // How many swim, and whether a narrow screen opens on them and then pans to the line.
  field: Text,
  opens_on_swimmers: Bool,
  // Whether one pick is the whole call.
  needs_only_winner: Bool,
  // The prompt names who's swimming in, asks about a whole call, and has a button to hand it in.
  arrival: Text,
  question: Text,
  hand_in: Text,
}

// Races and packs count from 1.
pub fn bill_race(number: Int, round: Round, pack: Int, pack_count: Int) -> Billing {
  spacing = "They come in packs of {round.pack_size}, with {words.frames(round.gap)} between noses."
  Billing {
    noun: "race",
    count: "Race {number} of {rounds.size}",
    title: round.title,
    detail: if round.has_ties { "{spacing} Some may tie." } else { spacing },
    keeps_count: false,
    field: "Twelve",
    opens_on_swimmers: true,
    needs_only_winner: false,
    arrival: "pack {pack} of {pack_count}",
    question: if round.has_ties {
      "Happy with that order? Mark any tie on your card."
    } else {
      "Happy with that order?"
    },
    hand_in: if pack < pack_count { "Next pack" } else { "Develop the photo" },
  }
}

pub fn bill_heat(held: Inquiry) -> Billing {
  number = held.handed_in() + 1
  Billing {
    noun: "heat",
    count: "Heat {number} of {heat_count}",
    title: words.matchup(held.cue),
    detail: none,
    keeps_count: true,
    field: "Two",
    opens_on_swimmers: false,
    needs_only_winner: true,
    arrival: "heat {number}",
    question: "Happy with that winner?",
    hand_in: if number < heat_count { "Next heat" } else { "Hear the finding" },
  }
}
