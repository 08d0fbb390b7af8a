// The photo finishes of a race that's been judged.
import widgets/tabs
import ../rules/scorecard { Scorecard, score_of }
import ./darkroom { Darkroom }

pub view Review(card: Scorecard) {
  // It opens on the first pack that the judge got wrong.
  var selected: Int = card.packs.find_where(pack => score_of(pack.pairs()).wrong() > 0) else 0

  <section class="review dark" aria-label="Photo finish">
    <tabs.Tabs
      id="packs"
      class="packs"
      aria-label="Packs"
      items={List.filled_by(card.packs.size, i => i)}
      selected={@selected}
      on.select={@selected = value}
    >
      view label(i) {
        "Pack {i + 1} "
        if score_of(card.packs[i].pairs()).wrong() == 0 {
          <span class="right">"✓"</span>
        } else {
          <span class="wrong">"✗"</span>
        }
      }
    </tabs.Tabs>
    <tabs.Panel id="packs" class="pack">
      if card.packs.get(@selected) is some(pack) {
        <Darkroom key={@selected} card={card} pack={pack.pack()}/>
      }
    </tabs.Panel>
  </section>
}
