// The photo finishes of a race that's been judged.
import widgets/tabs
import ../rules/scorecard { JudgedPack, Scorecard, score_of }
import ../words
import ./darkroom { Darkroom }
import ./lures { Lures }

pub view Review(card: Scorecard) {
  // It opens on the first pack that the judge got wrong.
  var selected: Int = card.packs.find_where(pack => score_of(pack.pairs()).wrong() > 0) else 0

  <section class="review dark" aria-label="Photo finish" tabindex="-1" autofocus>
    <tabs.Tabs
      id="packs"
      class="packs"
      aria-label="Packs"
      items={List.filled_by(card.packs.size, i => i)}
      selected={@selected}
      on.select={@selected = value}
    >
      view label(i) {
        "Pack {i + 1} "
        if score_of(card.packs[i].pairs()).wrong() == 0 {
          <span class="right">"✓"</span>
        } else {
          <span class="wrong">"✗"</span>
        }
      }
    </tabs.Tabs>
    <tabs.Panel id="packs" class="pack">
      if card.packs.get(@selected) is some(pack) {
        <Darkroom key={@selected} pack={pack.pack()} field={card.field()}/>
        <Mistakes pack={pack}/>
      }
    </tabs.Panel>
  </section>
}

view Mistakes(pack: JudgedPack) {
  live mistaken = pack.pairs().filter(pair => not pair.is_right())

  <ul class="mistakes">
    if @mistaken.is_empty() {
      <li>
        <span class="right">"✓"</span>" The photo agrees with you on every pair in this pack."
      </li>
    }
    for i, pair in @mistaken key i {
      <li>
        <span class="wrong">"✗"</span>
        " {words.describe_mistake(pair)}"
        <Lures pair={pair}/>
      </li>
    }
  </ul>
}
