import ./rules/animals { Animal }
import ./views/portrait { Portrait }

view Page() {
  <main class="flow">
    <h1>"Judge at the Riverbank"</h1>
    <ul class="row">
      for animal in Animal.all { <li><Portrait animal={animal}/>{animal.label}</li> }
    </ul>
  </main>
}
