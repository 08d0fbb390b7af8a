// Draws one swimmer on one frame. The race and its photo both draw with this, so they agree.
import browser
import math { pi }
import ../rules/swimmer { Frame, Swimmer, resting_distance, takeoff_frames }
import ./canvas { Pen, fill_oval, scatter, stroke_path }
import ./figures { figure_of }
import ./shapes { Legs, ink }
import ./sprites { Sprites, outline }

// The water ends this far past the line, and its surface is this far below a swimmer's nose.
pub const shore = 36.0
const waterline = 10.0

// A leaper crosses the line in the air, and comes down this many frames later.
const landing_frames = 8

const leap_height = 20.0
const saddle_height = 23.0
const foam = "#e4f7f2"

// `clock` counts in frames too, but it runs on while the race holds, so that they tread water.
// `to_ox` is how far down the picture the ox's lane is from this one, if the ox is swimming.
pub data Instant { frame: Frame, clock: F64, to_ox: F64? }

// The pen's origin has to be on the finish line, in the swimmer's lane.
pub fn draw_swimmer(pen: Pen, sprites: Sprites, swimmer: Swimmer, now: Instant) {
  distance = swimmer.distance_to_line(now.frame)
  is_resting = distance == -resting_distance
  nose = F64(-distance) / 100.0
  stroke = if is_resting { 0.0 } else { now.clock * 0.14 + F64(swimmer.lane) * 2.4 }

  pen.save()
  pen.translate(nose, 0)
  length = figure_of(swimmer.animal).length
  is_in_water = not is_resting and not is_clear_of_water(swimmer, now)
  if is_resting { draw_shadow(pen, swimmer) }
  if swimmer.splashes { draw_spray(pen, swimmer, now) }
  if is_in_water {
    pen.global_alpha = 0.2
    draw_body(pen, sprites, swimmer, now, stroke)
    pen.global_alpha = 1
  }

  pen.save()
  if is_in_water { clip_to_air(pen, shore - nose) }
  draw_body(pen, sprites, swimmer, now, stroke)
  pen.restore()

  // Foam stays on the river and behind the nose, so the nose is always the first thing to touch.
  clip_left_of(pen, min(shore - nose, -3.0))
  if is_in_water { draw_wake(pen, length, stroke) }
  pen.restore()
}

// This runs from 0 at takeoff to 1 at landing.
fn leap_progress(swimmer: Swimmer, frame: Frame) -> F64 {
  elapsed = frame - (swimmer.finish - takeoff_frames)
  (F64(elapsed) / F64(takeoff_frames + landing_frames)).clamp(0.0, 1.0)
}

// A rat that's going to leap rides the ox until then. No heat has both a leaping rat and the ox.
fn is_clear_of_water(swimmer: Swimmer, now: Instant) -> Bool {
  progress = leap_progress(swimmer, now.frame)
  rides = swimmer.animal == :rat and now.to_ox is not none
  swimmer.leaps() and progress < 1.0 and (progress > 0.0 or rides)
}

fn draw_body(pen: Pen, sprites: Sprites, swimmer: Swimmer, now: Instant, stroke: F64) {
  pen.save()
  pen.translate(0, 1.1 * stroke.sin())
  if swimmer.leaps() { follow_leap(pen, swimmer, now) }
  if figure_of(swimmer.animal).legs is some(legs) { draw_legs(pen, legs, stroke) }
  sprites.draw(pen, swimmer.animal)
  pen.restore()
}

fn follow_leap(pen: Pen, swimmer: Swimmer, now: Instant) {
  progress = leap_progress(swimmer, now.frame)
  if swimmer.animal == :rat and now.to_ox is some(to_ox) {
    pen.translate(0, (to_ox - saddle_height) * (1.0 - progress).powi(2))
  }

  pen.translate(0, -leap_height * (pi * progress).sin())

  // It rears up about its nose, and is level again before the touch.
  pen.rotate(-0.28 * (pi * min(progress / 0.65, 1.0)).sin())
}

fn draw_legs(pen: Pen, legs: Legs, stroke: F64) {
  var path = ""
  for i, hip in legs.hips {
    swing = (if i % 2 == 0 { 0.6 } else { -0.6 }) * (2.0 * stroke).sin()
    path.add("M{hip - outline} {legs.top} l{legs.length * swing.sin()} {legs.length * swing.cos()}")
  }

  stroke_path(pen, ink, legs.width + 2.0 * outline, path)
  stroke_path(pen, legs.color, legs.width, path)
}

fn draw_shadow(pen: Pen, swimmer: Swimmer) {
  figure = figure_of(swimmer.animal)
  ground = figure.legs.map(legs => legs.top + legs.length + 2.0) else 16.0
  fill_oval(pen, "rgb(90 60 20 / 0.22)", -0.62 * figure.length, ground, 0.5 * figure.length, 3.5)
}

// The air is all that's above the waterline or on the bank.
fn clip_to_air(pen: Pen, bank: F64) {
  pen.begin_path()
  pen.rect(-200, -200, 400, 200.0 + waterline)
  pen.rect(bank, -200, 400, 400)
  pen.clip()
}

fn clip_left_of(pen: Pen, edge: F64) {
  pen.begin_path()
  pen.rect(edge - 400.0, -200, 400, 400)
  pen.clip()
}

fn draw_wake(pen: Pen, length: F64, stroke: F64) {
  ripples = " t-9 0".repeat((length / 9.0).to_int_clamped(1, 20))
  stroke_path(pen, foam, 2.2, "M-4 {waterline} q-4.5 {2.6 * stroke.cos()} -9 0{ripples}")

  drift = 3.0 * stroke.sin()
  trail = "M{drift - length - 16.0} 7 l-16 -1.5 M{-drift - length - 10.0} 14 l-24 2"
  stroke_path(pen, "rgb(228 247 242 / 0.4)", 1.6, trail)
}

// A splasher throws up a plume behind its head, which is at its tallest as it reaches the line.
fn draw_spray(pen: Pen, swimmer: Swimmer, now: Instant) {
  since_touch = F64(now.frame - swimmer.finish)
  strength = min(min(2.0 + since_touch / 20.0, 1.5 - since_touch / 14.0), 1.0)
  if strength <= 0.0 { return }

  for drop in 0..48 {
    age = (now.clock / 22.0 + scatter(drop)).floor_mod(1.0)
    x = -8.0 - 20.0 * scatter(drop + 50) - 60.0 * age * scatter(drop + 200)
    y = waterline - strength * (22.0 + 34.0 * scatter(drop + 100)) * (pi * age).sin()
    radius = strength * (1.6 + 3.0 * scatter(drop + 150)) * (1.0 - 0.6 * age)
    fill_oval(pen, foam, x, y, radius, radius)
  }
}
