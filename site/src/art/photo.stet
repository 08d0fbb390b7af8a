// Paints a photo finish as it's taken. Left of the line is a replay of one frame, and right of it
// is the film so far, so each animal seems to swim through the slit and into its own picture.
import browser
import ../rules/film { Film, slice_count, slit_width }
import ../rules/pack { Pack }
import ../rules/swimmer { Frame }
import ./canvas { Pen, density, fill_box, offscreen, prepare }
import ./scenery { vermilion }
import ./sprites { Sprites }
import ./swimming { Instant, draw_swimmer }

pub const width = 960.0
pub const height = 500.0

const slice_width = 8.0
const film_width = slice_width * F64(slice_count)
pub const line = width - film_width

// Each of the pack's lanes has a row, between these two edges.
const top = 32.0
const bottom = height - 36.0

const edge_color = "#0b232c"
const tick_color = "#cfe3e0"

// The right edge of the slice for `frame`, once the film has run as far as `now`.
pub fn slice_edge(frame: Frame, now: Frame) -> F64 { line + slice_width * F64(now - frame + 1) }

// The middle of that slice, where the ruler marks it.
pub fn tick_position(frame: Frame, now: Frame) -> F64 { slice_edge(frame, now) - slice_width / 2.0 }

// These get a long tick. The page numbers them, since painted text would shrink with the picture.
pub fn is_numbered(strip: Film, frame: Frame) -> Bool {
  frame % 10 == 0 and strip.first + 2 <= frame <= strip.last() - 2
}

pub fn row_level(pack: Pack, row: Int) -> F64 { top + row_height(pack) * (F64(row) + 0.62) }

fn row_height(pack: Pack) -> F64 { (bottom - top) / F64(pack.swimmers.size) }

fn zoom(pack: Pack) -> F64 { min(row_height(pack) / 44.0, 2.5) }

pub type Photo { pen: Pen, pack: Pack, sprites: Sprites, print: HTMLCanvasElement }

pub fn Photo.new(element: HTMLCanvasElement, pack: Pack) -> Photo {
  pictures = Sprites(3.2 * density())
  print = develop(pack, pictures)
  Photo { pen: prepare(element, width, height, density()), pack, sprites: pictures, print }
}

pub fn Photo.draw(self, now: Frame) {
  draw_replay(@pen, @pack, @sprites, now)
  @pen.save()
  clip_columns(@pen, line, film_width)
  fill_box(@pen, edge_color, line, 0, film_width, height)
  @pen.draw_image(@print, slice_edge(Film(@pack).first, now) - film_width, 0, film_width, height)
  @pen.restore()
  fill_box(@pen, vermilion, line - 1.0, 0, 2, height)
}

fn draw_replay(pen: Pen, pack: Pack, pictures: Sprites, now: Frame) {
  pen.save()
  clip_columns(pen, 0, line)
  fill_box(pen, "#174f62", 0, 0, line, height)
  draw_pack(pen, pack, pictures, now, line, zoom(pack))
  draw_edges(pen, pack)
  pen.restore()
}

// The earliest slice is at the right, so the winner is in front, as on a racecourse's photo.
fn develop(pack: Pack, pictures: Sprites) -> HTMLCanvasElement {
  pen = offscreen(film_width, height, density())
  first = Film(pack).first
  for i in 0..slice_count {
    draw_slice(pen, pack, pictures, first + i, film_width - slice_width * F64(i))
  }

  draw_edges(pen, pack)
  draw_ruler(pen, Film(pack))
  pen.canvas
}

// The slice of a frame on which somebody touched is lit up.
fn draw_slice(pen: Pen, pack: Pack, pictures: Sprites, frame: Frame, edge: F64) {
  is_touch = pack.swimmers.any(swimmer => swimmer.finish == frame)
  shades = if is_touch { ["#f6c445", "#fbdf8f"] } else { ["#2a7d88", "#308590"] }
  pen.save()
  clip_columns(pen, edge - slice_width, slice_width)
  fill_box(pen, shades[frame % 2], edge - slice_width, 0, slice_width, height)
  draw_pack(pen, pack, pictures, frame, edge, slice_width / (F64(slit_width) / 100.0))
  pen.restore()
}

// Draws one frame with the finish line at `x`, and everything `stretch` times as wide as in life.
fn draw_pack(pen: Pen, pack: Pack, pictures: Sprites, frame: Frame, x: F64, stretch: F64) {
  ox_row = pack.swimmers.find_where(swimmer => swimmer.animal == :ox)
  for row, swimmer in pack.swimmers {
    level = row_level(pack, row)
    to_ox = ox_row.map(it => (row_level(pack, it) - level) / zoom(pack))
    pen.save()
    pen.translate(x, level)
    pen.scale(stretch, zoom(pack))
    draw_swimmer(pen, pictures, swimmer, Instant { frame, clock: F64(frame), to_ox })
    pen.restore()
  }
}

fn draw_edges(pen: Pen, pack: Pack) {
  fill_box(pen, edge_color, 0, 0, width, top)
  fill_box(pen, edge_color, 0, bottom, width, height - bottom)
  for row in 1..pack.swimmers.size {
    fill_box(pen, "rgb(11 35 44 / 0.2)", 0, top + row_height(pack) * F64(row), width, 1)
  }
}

fn draw_ruler(pen: Pen, strip: Film) {
  for i in 0..slice_count {
    x = film_width - slice_width * (F64(i) + 0.5)
    length = if is_numbered(strip, strip.first + i) { 11.0 } else { 5.0 }
    fill_box(pen, tick_color, x - 0.5, bottom, 1, length)
  }
}

fn clip_columns(pen: Pen, left: F64, across: F64) {
  pen.begin_path()
  pen.rect(left, 0, across, height)
  pen.clip()
}
