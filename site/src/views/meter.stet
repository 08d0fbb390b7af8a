// A bar that's filled to `part` of `whole`, under its label and its figure.
pub view Meter(part: Int, whole: Int, figure: Str, children: view(), ...div) {
  <div class="meter" ...>
    <span>children()</span>
    " "
    <b>{figure}</b>
    <div class="track">
      if whole > 0 { <div class="fill" style.width="{100 * part / whole}%"></div> }
    </div>
  </div>
}
