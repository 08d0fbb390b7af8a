// The judge's card. The pack that's being called can still be put in order here, or tied.
import extra/sortable { Sortable }
import ../game
import ../rules/animals { Animal }
import ../rules/call { Entry }
import ../rules/swimmer { lane_count }
import ./portrait { Portrait }

pub view Card() {
  <section class="panel judges-card">
    <h2>"Your card"</h2>
    <div>
      <ol class="handed-in">
        for entry in game.current.calls.flat_map(call => call.entries) {
          <li><div class="line"><Called animal={entry.animal}/></div></li>
        }
      </ol>
      if not game.current.call.entries.is_empty() { <OpenCall/> }
      <ol class="blanks" aria-hidden="true">
        for place in game.current.called_count() + 1..=lane_count {
          <li class="line"><span class="place">"{place}"</span></li>
        }
      </ol>
    </div>
    <p class="muted">"Drag a name to move it. To take one back, pick it again on the bank."</p>
  </section>
}

view OpenCall() {
  <Sortable
    class="open-call"
    label="This pack"
    items={game.current.call.entries}
    id={entry => entry.animal}
    name={entry => entry.animal.label}
    on.move={game.change_call(:move(value.id, value.to.index))}
  >
    view row(entry) {
      <div class="line">
        <Called animal={entry.animal}/>
        if game.current.call.entries.first() != entry { <TieButton entry={entry}/> }
      </div>
    }
  </Sortable>
}

view Called(animal: Animal) {
  if game.current.place_of(animal) is some(place) { <span class="place">"{place}"</span> }
  <Portrait animal={animal}/>
  <span class="name">{animal.label}</span>
}

view TieButton(entry: Entry) {
  <button
    class="small tie"
    aria-label="Tie {entry.animal.label} with the one above"
    aria-pressed={entry.is_tied}
    on.click={game.change_call(:toggle_tie(entry.animal))}
  >
    if entry.is_tied { "Tied ↑" } else { "Tie ↑" }
  </button>
}

// This stands in for the card until the first race starts.
pub view Instructions() {
  <section class="panel instructions">
    <h2>"How to judge"</h2>
    <p>
      "The Jade Emperor will name the years for these twelve, in the order that they cross his river. He needs someone to call it."
    </p>
    <ol>
      <Step animal={:ox} title="Watch the noses">
        "They reach the line a pack at a time. A frame is about a sixtieth of a second."
      </Step>
      <Step animal={:rat} title="Call the order">
        "The race waits while you pick them, first to last. Noses that touch on the same frame are tied."
      </Step>
      <Step animal={:rooster} title="Face the photo">
        "A camera on the line settles it, one thin slice of time after another."
      </Step>
      <Step animal={:dragon} title="Meet your bias">
        "Each of six races is closer than the last. Your mistakes show what fools your eye."
      </Step>
    </ol>
  </section>
}

view Step(animal: Animal, title: Str, children: view()) {
  <li>
    <Portrait animal={animal}/>
    <div><h3>{title}</h3><p class="muted">children()</p></div>
  </li>
}
