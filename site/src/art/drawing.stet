// Small drawing steps that every picture uses.
import browser
import math { tau }

pub type Pen = CanvasRenderingContext2D

pub const ink = "#33222b"
pub const cream = "#fff6e0"
pub const slab_font = `Rockwell, "Roboto Slab", Georgia, "DejaVu Serif", serif`
pub const sign_font = `"Helvetica Neue", Arial, "Liberation Sans", sans-serif`

pub fn lerp(from: F64, to: F64, amount: F64) -> F64 { from + (to - from) * amount }

// Rises gently from 0 to 1 as the value goes from `from` to `to`.
pub fn smooth_step(from: F64, to: F64, value: F64) -> F64 {
  amount = ((value - from) / (to - from)).clamp(0.0, 1.0)
  amount * amount * (3.0 - 2.0 * amount)
}

// A number from 0 to 1 that looks random but never changes, so that scenery needn't be stored.
pub fn scatter(index: Int, salt: Int) -> F64 {
  ((F64(index) * 12.9898 + F64(salt) * 78.233).sin() * 43758.5453).floor_mod(1.0)
}

// Draws with the origin moved to (x, y) and everything scaled, and then puts the pen back.
pub fn placed(pen: Pen, x: F64, y: F64, scale: F64, draw: fn()) {
  pen.save()
  pen.translate(x, y)
  pen.scale(scale, scale)
  draw()
  pen.restore()
}

// The path is written as in SVG.
pub fn fill(pen: Pen, color: Str, path: Str) {
  pen.fill_style = color
  pen.fill(Path2D(path), :nonzero)
}

pub fn stroke(pen: Pen, color: Str, width: F64, path: Str) {
  pen.stroke_style = color
  pen.line_width = width
  pen.line_cap = :round
  pen.line_join = :round
  pen.stroke(Path2D(path))
}

pub fn box(pen: Pen, color: Str, x: F64, y: F64, width: F64, height: F64, radius: F64 = 0.0) {
  pen.fill_style = color
  pen.begin_path()
  pen.round_rect(x, y, width, height, radius)
  pen.fill()
}

pub fn oval(pen: Pen, color: Str, x: F64, y: F64, radius_x: F64, radius_y: F64) {
  pen.fill_style = color
  pen.begin_path()
  pen.ellipse(x, y, radius_x, radius_y, 0, 0, tau)
  pen.fill()
}

pub fn disc(pen: Pen, color: Str, x: F64, y: F64, radius: F64) {
  oval(pen, color, x, y, radius, radius)
}

// The text is centered on (x, y), and is squeezed if it's wider than `room`.
pub fn write(pen: Pen, text: Str, color: Str, font: Str, x: F64, y: F64, room: F64 = 2000.0) {
  pen.fill_style = color
  pen.font = font
  pen.text_align = :center
  pen.text_baseline = :middle
  pen.fill_text(text, x, y, room)
}

// Gives a canvas one pixel for each of the screen's, and returns a pen that works in CSS pixels.
pub fn sharp_pen(canvas: HTMLCanvasElement) -> Pen? {
  pen = try canvas.get_context("2d")

  // A very tall canvas gets fewer, or its foot would be cut off.
  ratio = min(min(window.device_pixel_ratio, 2.0), 8192.0 / F64(max(canvas.client_height, 1)))
  width = (F64(canvas.client_width) * ratio).round().to_int_clamped(1, 8192)
  height = (F64(canvas.client_height) * ratio).round().to_int_clamped(1, 8192)
  if canvas.width != width { canvas.width = width }
  if canvas.height != height { canvas.height = height }
  pen.set_transform(ratio, 0, 0, ratio, 0, 0)
  pen
}
