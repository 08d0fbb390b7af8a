// Each animal is painted once, so that a frame of the race only has to copy twelve pictures.
import browser
import ../rules/animals { Animal }
import ./canvas { Pen, fill_path, offscreen, stroke_path }
import ./figures { figure_of }
import ./shapes { Figure, ink }

// Every figure fits in this box, which is measured from its nose.
const left = -116.0
const top = -34.0
const width = 118.0
const height = 60.0

pub const outline = 1.0

pub type Sprites { pictures: List<HTMLCanvasElement> }

pub fn Sprites.new(scale: F64) -> Sprites {
  Sprites { pictures: Animal.all.map(animal => paint(figure_of(animal), scale)) }
}

// Draws the animal with the tip of its nose at the pen's origin.
pub fn Sprites.draw(self, pen: Pen, animal: Animal) {
  pen.draw_image(@pictures[Int(animal)], left, top, width, height)
}

fn paint(figure: Figure, scale: F64) -> HTMLCanvasElement {
  pen = offscreen(width, height, scale)

  // The figure moves back to make room for its outline, which mustn't touch the line early.
  pen.translate(-left - outline, -top)
  for shape in figure.shapes {
    stroke_path(pen, ink, (shape.line_width else 0.0) + 2.0 * outline, shape.path)
  }

  for shape in figure.shapes {
    match shape.line_width {
      some(line_width) => stroke_path(pen, shape.color, line_width, shape.path)
      none => fill_path(pen, shape.color, shape.path)
    }
  }

  pen.canvas
}
