import ../rules/scorecard { Pair }
import ../words

// The tags on a mistake, which say how its true loser differed from its winner.
pub view Lures(pair: Pair) {
  for lure in words.lures(pair) { " " <span class="lure">{lure}</span> }
}
