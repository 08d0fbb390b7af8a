// The parts that the animals are cut from. Each is an SVG path, so the canvas and the page's
// portraits can share them.

pub const ink = "#241c20"

// A shape is filled, unless it has a line width.
pub data Shape { color: Literal, path: Text, line_width: F64? = none }

// Each leg hangs from one of `hips`, which are distances along the body, at the height `top`.
pub data Legs { color: Literal, hips: List<F64>, top: F64, length: F64, width: F64 }

// A figure faces right with the tip of its nose at (0, 0), and nothing reaches past that.
pub data Figure { length: F64, legs: Legs? = none, shapes: List<Shape> }

pub fn patch(color: Literal, path: Str) -> Shape { Shape { color, path } }

pub fn line(color: Literal, width: F64, path: Str) -> Shape {
  Shape { color, path, line_width: width }
}

pub fn oval(color: Literal, x: F64, y: F64, across: F64, down: F64) -> Shape {
  arc = "A{across} {down} 0 1 0"
  patch(color, "M{x - across} {y} {arc} {x + across} {y} {arc} {x - across} {y}Z")
}

pub fn eye(x: F64, y: F64) -> Shape { oval(ink, x, y, 1.5, 1.7) }
