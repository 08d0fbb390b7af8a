// The evidence for each bias, and its verdict so far.
import ../game
import ../rules/bias { Cue, fewest_tests }
import ../words
import ./score_bar { ScoreBar }

live pairs = game.judged.pairs()

pub view Biases() {
  <section class="biases">
    <h2>"What fools your eye?"</h2>
    <p class="muted">
      "Any two animals of a pack are a close pair. A fair judge calls them as well whichever one wins, so no bias is named until you've seen {fewest_tests} pairs go each way."
    </p>
    <div class="cues">
      for cue in Cue.all { <CueCard cue={cue}/> }
    </div>
  </section>
}

view CueCard(cue: Cue) {
  live evidence = cue.evidence(@pairs)
  live verdict = cue.verdict(@pairs)
  live favorite = words.favorite(cue, @verdict)

  <article class="panel cue" class.biased={@favorite is not none}>
    <div>
      <p class="eyebrow">{words.cue_title(cue)}</p>
      <h3>
        if @favorite is some(favorite) {
          "You favor {favorite}"
        } else if @verdict == :untested {
          "Too few pairs to say"
        } else {
          "No clear bias"
        }
      </h3>
    </div>
    <ScoreBar score={@evidence.won}>{words.arrangements(cue).0}</ScoreBar>
    <ScoreBar score={@evidence.lost}>{words.arrangements(cue).1}</ScoreBar>
  </article>
}
