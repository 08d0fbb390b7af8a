// This stands beside the river during an inquiry. It's told nothing about the judge's picks.
import ../rules/bias { Cue }
import ../rules/duel { duel_count }
import ../rules/inquiry { heat_count }
import ../words
import ./leave_button { LeaveButton }

pub view Terms(cue: Cue) {
  <section class="panel terms">
    <div>
      <p class="eyebrow">"Inquiry"</p>
      <h2>{words.cue_title(cue)}</h2>
    </div>
    <p>"Two animals swim, and you pick the one whose nose touches first. There are no ties."</p>
    <p class="muted">
      "There are {duel_count} duels. Each is swum twice, and each of its animals wins once. The heats come in random order."
    </p>
    <p class="muted">
      "You'll hear how you did once all {heat_count} are handed in. Between heats, you can leave and come back."
    </p>
    <LeaveButton/>
  </section>
}
