import ../rules/scorecard { Score }
import ./meter { Meter }

// A labeled bar, in which the pairs that were called right are green and the rest are red.
pub view ScoreBar(score: Score, children: view()) {
  <Meter
    class={if score.total == 0 { "score untested" } else { "score tested" }}
    part={score.right}
    whole={score.total}
    figure={if score.total == 0 { "none yet" } else { "{score.right}/{score.total} right" }}
  >
    children()
  </Meter>
}
