// The session's six races, with a score for each one that's been judged.
import ../game
import ../rules/lineup { rounds }
import ../rules/scorecard { score_of }

pub view Progress() {
  <ol class="races" aria-label="Races">
    for i in 0..rounds.size {
      <li aria-current={if i == game.judged.scorecards.size { "step" } else { "false" }}>
        if game.judged.scorecards.get(i) is some(card) {
          score = score_of(card.pairs())
          <button
            class="plain race done"
            aria-label="Review race {i + 1}"
            disabled={game.is_racing}
            on.click={game.open_review(i)}
          >
            <small>"Race {i + 1}"</small><b>"{score.right}/{score.total}"</b>
          </button>
        } else {
          <span class="race"><small>"Race {i + 1}"</small><b>"–"</b></span>
        }
      </li>
    }
  </ol>
}
