import ../art/figures { figure_of }
import ../rules/animals { Animal }

// An animal's head in a round frame. Its name is always written beside it.
pub view Portrait(animal: Animal) {
  live size = 30.0 + figure_of(animal).length / 5.0

  <svg class="portrait" viewBox="{5.0 - @size} {-0.62 * @size} {@size} {@size}" aria-hidden="true">
    for i, shape in figure_of(animal).shapes key i {
      if shape.line_width is some(width) {
        <path d={shape.path} fill="none" stroke={shape.color} stroke-width={width}/>
      } else {
        <path d={shape.path} fill={shape.color}/>
      }
    }
  </svg>
}
