// Small helpers for drawing on a 2D canvas.
import browser
import math { tau }

pub type Pen = CanvasRenderingContext2D

// The canvas pixels to use for each of a picture's. More than two would risk dropped frames.
pub fn density() -> F64 { window.device_pixel_ratio.clamp(1.0, 2.0) }

// Sizes and wipes a canvas, and returns a pen that draws on it at `scale`.
pub fn prepare(canvas: HTMLCanvasElement, width: F64, height: F64, scale: F64) -> Pen {
  canvas.width = (width * scale).ceil()
  canvas.height = (height * scale).ceil()
  pen = canvas.get_context("2d") else panic("this browser has no 2D canvas")
  pen.scale(scale, scale)
  pen.line_cap = :round
  pen.line_join = :round
  pen
}

// A canvas that isn't on the page, for a picture that's drawn once and then copied.
pub fn offscreen(width: F64, height: F64, scale: F64) -> Pen {
  prepare(document.create_element("canvas"), width, height, scale)
}

pub fn fill_oval(pen: Pen, color: Str, x: F64, y: F64, across: F64, down: F64) {
  pen.fill_style = color
  pen.begin_path()
  pen.ellipse(x, y, across, down, 0, 0, tau)
  pen.fill()
}

pub fn fill_box(pen: Pen, color: Str, x: F64, y: F64, width: F64, height: F64) {
  pen.fill_style = color
  pen.fill_rect(x, y, width, height)
}

pub fn fill_path(pen: Pen, color: Str, path: Str) {
  pen.fill_style = color
  pen.fill(Path2D(path))
}

pub fn stroke_path(pen: Pen, color: Str, width: F64, path: Str) {
  pen.stroke_style = color
  pen.line_width = width
  pen.stroke(Path2D(path))
}

// A number from 0 to 1 that looks random, but is always the same for the same `n`.
pub fn scatter(n: Int) -> F64 { ((F64(n) * 12.9898).sin() * 43758.5453).floor_mod(1.0) }
