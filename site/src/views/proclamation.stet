// The dark panel that announces the Emperor's verdict, or an inquiry's finding. Its heading takes
// the focus, and a paragraph of the class `summary` is set to go under that.
pub view Proclamation(occasion: Str, heading: Str, children: view(), ...section) {
  <section class="proclamation dark" ...>
    <p class="eyebrow">{occasion}</p>
    <h2 id="proclamation" tabindex="-1" autofocus>{heading}</h2>
    children()
  </section>
}
