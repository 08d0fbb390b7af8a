// The end of a session: the verdict on the judge, and how each race went.
import ../game
import ../rules/bias { Cue }
import ../rules/lineup { rounds }
import ../rules/scorecard { Scorecard, score_of }
import ../words
import ./portrait { Portrait }
import ./proclamation { Proclamation }
import ./score_bar { ScoreBar }

pub view Finale() {
  live score = score_of(game.judged.pairs())
  live favorites = Cue.all.filter_map(cue => words.favorite(cue, game.judged.verdict(cue)))
  live heading = if @favorites.is_empty() {
    "No bias was found in you."
  } else {
    "You favor {words.listed(@favorites)}."
  }

  <Proclamation class="finale" occasion="The Jade Emperor's verdict" heading={@heading}>
    <p class="summary">
      "You called {@score.right} of {@score.total} close pairs right, and are hereby named "
      <b>{words.honor(@score)}</b> "."
    </p>
    if game.judged.scorecards.last() is some(card) { <Calendar card={card}/> }
  </Proclamation>
  <Rounds/>
}

view Calendar(card: Scorecard) {
  <ol class="calendar">
    for ruling in card.rulings().sorted_by(ruling => ruling.called) key ruling.swimmer.animal {
      <li><Portrait animal={ruling.swimmer.animal}/>{ruling.swimmer.animal.label}</li>
    }
  </ol>
  <p>"Had he trusted your last call, the years would run in this order."</p>
}

view Rounds() {
  <section class="panel rounds">
    <h2>"As it got closer"</h2>
    for i, round in rounds key i {
      card = game.judged.scorecards.get(i) else continue
      <ScoreBar score={score_of(card.pairs())}>
        "{round.title} " <small class="muted">{words.frames(round.gap)}</small>
      </ScoreBar>
    }
    <button class="primary" on.click={game.start_over()}>"Judge again"</button>
  </section>
}
