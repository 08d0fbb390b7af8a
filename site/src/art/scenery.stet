// The parts of the river that never move.
import browser
import ../rules/swimmer { lane_count }
import ./canvas { Pen, fill_box, fill_oval, fill_path, scatter, stroke_path }
import ./shapes { ink }
import ./swimming { shore }

pub const width = 960.0
pub const height = 640.0
pub const finish_line = 760.0
pub const lane_height = 46.0
pub const vermilion = "#e8452f"

const horizon = 76.0
const bank = finish_line + shore

// The height of a swimmer's nose in this lane.
pub fn lane_level(lane: Int) -> F64 { horizon + lane_height * (F64(lane) - 0.42) }

pub fn draw_scenery(pen: Pen) {
  draw_sky(pen)
  draw_water(pen)
  draw_lane_numbers(pen)
  draw_bank(pen)
  draw_gate(pen)
  draw_finish_line(pen)
}

fn fill_band(pen: Pen, top: F64, bottom: F64, top_color: Str, bottom_color: Str) {
  gradient = pen.create_linear_gradient(0, top, 0, bottom)
  gradient.add_color_stop(0, top_color)
  gradient.add_color_stop(1, bottom_color)
  pen.fill_style = gradient
  pen.fill_rect(0, top, width, bottom - top)
}

fn draw_sky(pen: Pen) {
  fill_band(pen, 0, horizon, "#f6c99a", "#fdeccb")
  fill_oval(pen, vermilion, 612, 38, 23, 23)
  draw_hills(pen, "#c3bba6", 62, 0)
  draw_hills(pen, "#7da399", 40, 40)
  draw_hills(pen, "#44807f", 20, 80)
}

fn draw_hills(pen: Pen, color: Str, tallest: F64, seed: Int) {
  for i in 0..16 {
    x = 62.0 * (F64(i) + scatter(seed + i)) - 70.0
    rise = tallest * (0.45 + 0.85 * scatter(seed + i + 20))
    fill_path(
      pen,
      color,
      "M{x} {horizon} q22 -4 34 {-rise / 2.0} t36 0 q12 {rise / 2.0 - 4.0} 38 {rise / 2.0}Z",
    )
  }
}

fn draw_water(pen: Pen) {
  fill_band(pen, horizon, height, "#23707c", "#154a60")
  for lane in 1..=lane_count {
    top = horizon + lane_height * F64(lane - 1)
    if lane % 2 == 1 {
      fill_box(pen, "rgb(255 255 255 / 0.04)", 0, top, width, lane_height)
    }
  }
}

fn draw_bank(pen: Pen) {
  edge = "M{bank} {horizon} q5 11.5 0 23{" t0 23".repeat(24)}"
  stroke_path(pen, "rgb(150 220 205 / 0.2)", 30, "M{bank} {horizon + 15.0} V{height}")
  fill_path(
    pen,
    "#e9cf9a",
    "{edge} H{width} V{horizon - 14.0} Q{bank + 10.0} {horizon - 16.0} {bank} {horizon}",
  )
  stroke_path(pen, "#f7f3e2", 3, edge)
  for i in 0..140 {
    x = bank + 10.0 + (width - bank) * scatter(i)
    y = horizon + (height - horizon) * scatter(i + 300)
    fill_oval(pen, "rgb(150 105 50 / 0.2)", x, y, 1.0 + 2.0 * scatter(i + 600), 1)
  }
}

// These are kept well away from the bank, where they'd be taken for places.
fn draw_lane_numbers(pen: Pen) {
  pen.font = "600 15px Georgia, serif"
  pen.text_align = :center
  pen.fill_style = "rgb(228 247 242 / 0.55)"
  for lane in 1..=lane_count { pen.fill_text("{lane}", 18, lane_level(lane) + 2.0) }
}

// The Jade Emperor's gate stands at the top of the bank.
fn draw_gate(pen: Pen) {
  pen.save()
  pen.translate(892, 66)
  fill_path(pen, "#c53727", "M-34 0 v-32 h68 V0 h-6 v-22 h-56 V0Z M-18 -38 v-9 h36 v9Z")
  fill_path(
    pen,
    "#1f4f55",
    "M-52 -39 Q-38 -33 -28 -41 H28 Q38 -33 52 -39 Q48 -30 38 -30 H-38 Q-48 -30 -52 -39Z",
  )
  fill_path(
    pen,
    "#1f4f55",
    "M-33 -55 Q-22 -50 -14 -58 H14 Q22 -50 33 -55 Q30 -46 22 -46 H-22 Q-30 -46 -33 -55Z",
  )
  fill_box(pen, "#f6c445", -9, -29, 18, 6)
  for x in [-20.0, 20.0] { fill_oval(pen, "#f6a935", x, -16, 3.6, 4.4) }
  pen.restore()
}

// A nose touches the line at its left edge.
fn draw_finish_line(pen: Pen) {
  fill_box(pen, "#fff4dc", finish_line, horizon, 4, height)
  for i in 0..25 {
    fill_box(pen, vermilion, finish_line, horizon + 23.0 * F64(i), 4, 11.5)
  }

  stroke_path(pen, ink, 3, "M{finish_line + 2.0} {horizon} v-56")
  fill_path(pen, vermilion, "M{finish_line + 3.5} 21 q16 -2 36 9 q-18 2 -36 12Z")
}
