// Judged races whose results are worked out by hand, and ways to open the page with them saved.
import json { Json }
import test_tabs { BrowserTab, open_blank_tab }
import ./rules/animals { Animal }
import ./rules/inquiry { Inquiry }
import ./rules/judges { hold_inquiry }
import ./rules/scorecard { JudgedPack, Ruling, Scorecard }
import ./rules/session { Session }
import ./rules/swimmer { Swimmer }

pub fn ruling(
  animal: Animal,
  lane: Int,
  finish: Int,
  called: Int,
  lunge: u16 = 0,
  splashes: Bool = false,
) -> Ruling {
  Ruling { swimmer: Swimmer { animal, lane, finish, lunge, splashes }, called }
}

// This has 9 of its 12 pairs right.
pub const mixed_race = Scorecard {
  packs: [
    // These are all right.
    JudgedPack {
      rulings: [
        ruling(:ox, 1, 100, 2),
        ruling(:rat, 2, 96, 1, lunge: 320),
        ruling(:goat, 6, 104, 3),
      ],
    },
    // The horse is put ahead of the rabbit, which beat it by a frame.
    JudgedPack {
      rulings: [
        ruling(:rabbit, 3, 260, 5),
        ruling(:horse, 7, 261, 4, splashes: true),
        ruling(:dog, 12, 266, 6),
      ],
    },
    // A dead heat between the snake and the tiger is split.
    JudgedPack {
      rulings: [ruling(:snake, 4, 420, 8), ruling(:tiger, 8, 420, 7), ruling(:pig, 11, 425, 9)],
    },
    // The dragon is tied with the rooster, which beat it by three frames.
    JudgedPack {
      rulings: [
        ruling(:dragon, 5, 588, 11), ruling(:monkey, 9, 580, 10), ruling(:rooster, 10, 585, 11),
      ],
    },
  ],
}

// The same race six times, but with the parts passed round the zodiac, so that the mistakes aren't
// about any one animal. The last is `mixed_race` itself.
pub fn recast_races() -> List<Scorecard> {
  List.filled_by(6, race => {
    var card = copy mixed_race
    for edit pack in card.packs {
      for edit part in pack.rulings {
        part.swimmer.animal = Animal.all[(Int(part.swimmer.animal) + 5 - race) % 12]
      }
    }

    card
  })
}

pub const six_races = List.filled(6, mixed_race)

// An inquiry into size, in which this many heats have been called rightly.
pub fn size_inquiry(heats: Int, seed: u64 = 1) -> Inquiry {
  hold_inquiry(:size, seed, heat => heat.winner, heats: heats)
}

// A session as it's saved. With no inquiries, it's as the versions before them wrote it.
pub fn session_text<T: Json>(races: List<Scorecard>, inquiries: List<T>) -> Text {
  rest = if inquiries.is_empty() { "" } else { ",\"inquiries\":{json.encode(inquiries)}" }
  "\{\"scorecards\":{json.encode(races)}{rest}}"
}

pub fn read_session(races: List<Scorecard>) -> Session? {
  Session.from_saved(session_text(races, List<Inquiry>()))
}

// Unless `is_heard`, an open page isn't told of the change.
pub fn save_session(
  tab: BrowserTab,
  races: List<Scorecard>,
  inquiries: List<Inquiry> = [],
  is_heard: Bool = true,
) {
  tab.store(:tab, "session", session_text(races, inquiries), is_heard: is_heard)
}

pub fn saved_session(tab: BrowserTab) -> Session {
  Session.from_saved(tab.stored(:tab, "session") else "") else panic("nothing was saved")
}

fn open_session(races: List<Scorecard>, inquiries: List<Inquiry>) -> BrowserTab {
  tab = open_blank_tab()
  save_session(tab, races, inquiries: inquiries)
  tab.visit("/")
  tab
}

// Opens the page with these races judged, and no inquiry.
pub fn open_with_races(races: List<Scorecard>) -> BrowserTab { open_session(races, []) }

// Opens the page on the verdict that follows six races, with these inquiries begun.
pub fn open_with_inquiries(
  inquiries: List<Inquiry>,
  races: List<Scorecard> = six_races,
) -> BrowserTab {
  open_session(races, inquiries)
}

// Opens the page with this heat of `size_inquiry` lined up, counting from 1.
pub fn open_at_heat(number: Int) -> BrowserTab {
  tab = open_with_inquiries([size_inquiry(number - 1)])
  tab.click("Resume inquiry")
  tab
}
