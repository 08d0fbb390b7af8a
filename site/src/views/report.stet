// A finished inquiry: its finding, its mistaken heats and its six bars.
import icons { Icon }
import widgets/dialog
import ../rules/duel { duel_count }
import ../rules/finding { Finding, JudgedHeat }
import ../words
import ./darkroom { Darkroom }
import ./leave_button { LeaveButton }
import ./lures { Lures }
import ./meter { Meter }
import ./proclamation { Proclamation }

pub view Report(found: Finding) {
  <Proclamation
    class="report"
    occasion="Inquiry: {words.cue_title(found.cue)}"
    heading={words.describe_finding(found)}
  >
    if words.reason(found.verdict()) is some(reason) { <p class="summary">{reason}</p> }
    <p class="summary">
      "You picked the {words.suspect(found.cue)} in {found.suspect_picks()} of {found.heats.size} heats. It won {duel_count}."
    </p>
    <MistakenHeats heats={found.mistakes()}/>
  </Proclamation>
  <Bars found={found}/>
}

view MistakenHeats(heats: [JudgedHeat]) {
  var shown: JudgedHeat? = none

  <ul class="mistakes">
    if heats.is_empty() {
      <li>
        <span class="right">"✓"</span>" No mistakes. The photo agrees with you on every heat."
      </li>
    }
    for i, heat in heats key i {
      <li>
        <button class="plain mistake" aria-haspopup="dialog" on.click={@shown = heat}>
          <Icon name={icons.camera}/>{words.describe_mistake(heat.pair())}
        </button>
        <Lures pair={heat.pair()}/>
      </li>
    }
  </ul>
  if @shown is some(heat) { <HeatPhoto heat={heat} on.close={@shown = none}/> }
}

view HeatPhoto(heat: JudgedHeat, on.close) {
  live pack = heat.duel.heat(heat.winner)

  <dialog.Dialog class="heat-photo" aria-label="Photo finish" on.close={on.close()}>
    <div class="title">
      <p>{words.describe_mistake(heat.pair())}</p>
      <button class="small" on.click={on.close()}>"Close"</button>
    </div>
    <Darkroom pack={@pack} field={@pack.swimmers}/>
  </dialog.Dialog>
}

view Bars(found: Finding) {
  <section class="panel bars">
    <h2>"How often you picked the {words.suspect(found.cue)}"</h2>
    for i, bar in found.bars() key i {
      <Meter class="bar" part={bar.picked} whole={bar.total} figure="{bar.picked}/{bar.total}">
        "When it {if bar.winner == :suspect { "won" } else { "lost" }} by {words.frames(bar.margin)}"
      </Meter>
    }
    <LeaveButton/>
  </section>
}
