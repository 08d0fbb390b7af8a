// The official result of a race, beside the judge's call.
import fields
import icons { Icon }
import extra/data_table { column }
import ../game
import ../rules/animals { Animal }
import ../rules/scorecard { Scorecard, score_of }
import ../words { ordinal }
import ./portrait { Portrait }

data Finisher { place: Int, animal: Animal, frame: Int, called: Int }
Finisher is fields.Fields

fn finishers(card: Scorecard) -> List<Finisher> {
  card.rulings().sorted_by(ruling => ruling.swimmer.finish).map(ruling => Finisher {
    place: card.place_of(ruling.swimmer),
    animal: ruling.swimmer.animal,
    frame: ruling.swimmer.finish,
    called: ruling.called,
  })
}

pub view Result(number: Int, card: Scorecard) {
  live score = score_of(card.pairs())

  <section class="panel result">
    <div role="status">
      <p class="eyebrow">"Race {number}: official result"</p>
      <h2>"{@score.right} of {@score.total} close pairs right"</h2>
    </div>
    <Finishers card={card}/>
    <button class="primary" on.click={game.close_review()}>
      if game.judged.next_round() is none { "Hear the verdict" } else { "Next race" }
      <Icon name={icons.arrow_right}/>
    </button>
  </section>
}

view Finishers(card: Scorecard) {
  live columns = [
    column("place", "#", sortable: false),
    column("animal", "Animal", sortable: false),
    column("frame", "Frame", sortable: false),
    column("called", "You", sortable: false),
  ]
  live table = data_table.table(finishers(card), row => row.animal.name, @columns)

  <data_table.Table class="finishers" table={@table} label="Finishing order" cards={false}>
    view cell(row, field) {
      match field {
        "animal" => <span class="animal"><Portrait animal={row.animal}/>{row.animal.label}</span>
        "called" if row.called == row.place => <span class="success">
          "{ordinal(row.called)} ✓"
        </span>
        "called" => <b class="danger">"{ordinal(row.called)} ✗"</b>
        else => "{@table.cell_text(row, field)}"
      }
    }
  </data_table.Table>
}
