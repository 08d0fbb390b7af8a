import widgets/dialog
import widgets/shortcuts
import ./game
import ./rules/bias { Cue, Evidence }
import ./rules/finding { Finding, finding_of }
import ./rules/inquiry { Inquiry }
import ./rules/lineup { Round }
import ./rules/session { Session }
import ./seeds { RandomSeeds, Seeds }
import ./stopwatch { BrowserStopwatch, Stopwatch }
import ./views/biases { Biases }
import ./views/billing { bill_heat, bill_race }
import ./views/card { Card, Instructions }
import ./views/course { Course }
import ./views/finale { Finale }
import ./views/progress { Progress }
import ./views/report { Report }
import ./views/result { Result }
import ./views/review { Review }
import ./views/terms { Terms }
import ./views/warnings { Warnings }

with Seeds = RandomSeeds {}
with Stopwatch = BrowserStopwatch {}

// Only a race or a heat that's been judged to its end changes the session, unless the judge asks
// for an inquiry or to start over.
claim never uses Storage.set except [
  game.save_race,
  game.save_heat,
  game.save_inquiry,
  game.clear_session,
]

claim before game.save_race(race) { race.stage == :finished }
claim before game.save_heat(_, heat) { heat.stage == :finished }
claim before game.clear_session() { dialog.confirm returned true }

// No view can get a verdict without waiting for the last race, or for an inquiry's last heat.
claim never uses Cue.find_bias except [Session.verdict]
claim never uses Evidence.test_against_chance except [Session.verdict]
claim never uses Cue.apply_two_thirds_rule except [Session.verdict, Finding.verdict]

type Shortcut = toggle_pause

const pause_keys = [
  shortcuts.Command { id: Shortcut.toggle_pause, label: "Pause", keys: "p" },
  shortcuts.Command { id: Shortcut.toggle_pause, label: "Pause", keys: "shift+p" },
]

view Page() {
  var listener = shortcuts.Listener()

  fn press(key: KeyEvent) {
    // A key that's held down would otherwise stop and start the swimmers over and over.
    if key.repeat or not game.current.can_toggle_pause() { return }
    if @listener.press(key, pause_keys) is not none { game.toggle_pause() }
  }

  <main class="page" on.keydown={press(event)}>
    <header class="masthead">
      <div>
        <h1>"Judge at the Riverbank"</h1>
        <p class="muted wide-only">
          "The rat rode the ox, and leapt ahead at the bank. Or did it? You be the judge."
        </p>
      </div>
      <Progress/>
    </header>
    <Warnings/>
    <div id="desk" class="desk"><Screen/></div>
    <Biases/>
    if not game.judged.scorecards.is_empty() and game.judged.next_round() is not none {
      <p><button disabled={game.is_racing} on.click={game.start_over()}>"Start over"</button></p>
    }
    <dialog.ConfirmDialog/>
  </main>
}

view Screen() {
  if game.reviewed is some(index) and game.judged.scorecards.get(index) is some(card) {
    <Review key={index} card={card}/>
    <Result number={index + 1} card={card}/>
  } else if game.inquiry is some(held) {
    <InquiryScreen held={held}/>
  } else if game.judged.next_round() is some(round) {
    <RaceScreen round={round}/>
  } else {
    <Finale/>
  }
}

view RaceScreen(round: Round) {
  // The race changes on every frame, and the billing only when one of these does.
  live pack = game.current.calls.size + 1
  live pack_count = game.current.packs.size
  live billing = bill_race(game.judged.scorecards.size + 1, round, @pack, @pack_count)

  <Course billing={@billing}/>
  if game.judged.scorecards.is_empty() and game.current.stage == :ready {
    <Instructions/>
  } else {
    <Card/>
  }
}

view InquiryScreen(held: Inquiry) {
  if finding_of(held) is some(found) {
    <Report key={found.cue} found={found}/>
  } else {
    <Course billing={bill_heat(held)}/>
    <Terms cue={held.cue}/>
  }
}
