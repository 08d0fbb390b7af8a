import ../rules/scorecard { Score }

// A labeled bar, in which the pairs that were called right are green and the rest are red.
pub view ScoreBar(score: Score, children: view()) {
  <div class="score">
    <span>children()</span>
    " "
    <b>
      if score.total == 0 { "none yet" } else { "{score.right}/{score.total} right" }
    </b>
    <div class="track" class.tested={score.total > 0}>
      if score.total > 0 {
        <div class="right" style.width="{100 * score.right / score.total}%"></div>
      }
    </div>
  </div>
}
