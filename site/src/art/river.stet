// Paints a whole frame of the race.
import browser
import ../rules/pack { Pack }
import ../rules/swimmer { Frame, lane_count }
import ./canvas { Pen, offscreen, prepare, scatter, stroke_path }
import ./scenery { finish_line, height, lane_level, width }
import ./sprites { Sprites }
import ./swimming { Instant, draw_swimmer }

pub type River { pen: Pen, backdrop: HTMLCanvasElement, sprites: Sprites }

pub fn River.new(element: HTMLCanvasElement, density: F64) -> River {
  backdrop = offscreen(width, height, density)
  scenery.draw_scenery(backdrop)
  pen = prepare(element, width, height, density)
  River { pen, backdrop: backdrop.canvas, sprites: Sprites(2.0 * density) }
}

pub fn River.draw(self, packs: [Pack], frame: Frame, clock: F64) {
  @pen.draw_image(@backdrop, 0, 0, width, height)
  draw_waves(@pen, clock)

  // Nearer lanes are drawn over farther ones, and the rat over the ox that it rides.
  field = packs.flat_map(pack => pack.swimmers).sorted_by(it => (it.animal == :rat, it.lane))
  ox = field.first_where(swimmer => swimmer.animal == :ox)
  for swimmer in field {
    level = lane_level(swimmer.lane)
    to_ox = ox.map(it => lane_level(it.lane) - level)
    @pen.save()
    @pen.translate(finish_line, level)
    draw_swimmer(@pen, @sprites, swimmer, Instant { frame, clock, to_ox })
    @pen.restore()
  }
}

// The waves stop short of the line, to leave the finish clear.
fn draw_waves(pen: Pen, clock: F64) {
  for i in 0..4 * lane_count {
    swell = (clock / 50.0 + 9.0 * scatter(i)).sin()
    x = 170.0 * (F64(i % 4) + 0.8 * scatter(i + 70)) + 8.0 * swell
    y = lane_level(i / 4 + 1) + 20.0
    color = "rgb(200 240 235 / {0.15 + 0.09 * swell})"
    stroke_path(pen, color, 1.5, "M{x} {y} q8 0 13 -6 q6 8 14 0 q5 6 13 6")
  }
}
