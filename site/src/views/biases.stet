// The evidence for each bias, and its verdict once the session is over.
import ../game
import ../rules/bias { Cue, fewest_tests }
import ../rules/finding { Finding, finding_of }
import ../rules/lineup { rounds }
import ../words
import ./score_bar { ScoreBar }

live pairs = game.judged.pairs()

pub view Biases() {
  <section class="biases">
    <h2>"What fools your eye?"</h2>
    <p class="muted">
      "Any two animals of a pack are a close pair. A fair judge calls them as well whichever one wins. The bars grow with every race, but a verdict waits until you've judged all {rounds.size}, and needs {fewest_tests} pairs that went each way."
    </p>
    <div class="cues">
      for cue in Cue.all { <CueCard cue={cue}/> }
    </div>
  </section>
}

view CueCard(cue: Cue) {
  live evidence = cue.evidence(@pairs)
  live verdict = game.judged.verdict(cue)
  live favorite = words.favorite(cue, @verdict)

  <article class="panel cue" class.biased={@favorite is not none}>
    <div>
      <p id="cue-{cue.name}" class="eyebrow">{words.cue_title(cue)}</p>
      <h3>
        if @favorite is some(favorite) {
          "You favor {favorite}"
        } else if @verdict == :untested {
          "Too few pairs to say"
        } else if @verdict == :pending {
          "Verdict after race {rounds.size}"
        } else {
          "No clear bias"
        }
      </h3>
      if words.reason(@verdict) is some(reason) { <p class="muted reason">{reason}</p> }
    </div>
    <ScoreBar score={@evidence.won}>{words.arrangements(cue).0}</ScoreBar>
    <ScoreBar score={@evidence.lost}>{words.arrangements(cue).1}</ScoreBar>
    <Legend cue={cue}/>
    if game.judged.next_round() is none { <InquiryOffer cue={cue}/> }
  </article>
}

view Legend(cue: Cue) {
  groups = words.legend(cue)

  if groups.is_empty() { return }

  <dl class="legend">
    for (name, members) in groups key name {
      <dt>{name}</dt>
      <dd class="muted">{members}</dd>
    }
  </dl>
}

view InquiryOffer(cue: Cue) {
  live held = game.judged.inquiry(cue)
  live found = if @held is some(held) { finding_of(held) } else { none }

  // The inquiry opens above the cards, and may be there already, so the focus has to lead to it.
  // That alone would show only what's focused.
  fn open() {
    game.open_inquiry(cue)
    Window.focus(if @found is none { "start" } else { "proclamation" })
    Window.scroll_to("desk")
  }

  <div class="offer">
    if @found is some(found) { <FindingLine found={found}/> }
    <button disabled={game.is_racing} aria-describedby="cue-{cue.name}" on.click={open()}>
      if @held is none {
        "Hold an inquiry"
      } else if @found is none {
        "Resume inquiry"
      } else {
        "See the finding"
      }
    </button>
  </div>
}

view FindingLine(found: Finding) {
  <div class="finding">
    <p><span class="eyebrow">"Inquiry"</span>" "<b>{words.describe_finding(found)}</b></p>
    if words.reason(found.verdict()) is some(reason) { <p class="muted">{reason}</p> }
  </div>
}
