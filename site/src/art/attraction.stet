// An attraction as a whole, in the condition that its stars deserve, and more or less in focus. A
// ten-star one is 200 units tall, and stands on the origin.
import browser
import ../rules/cards { Kind }
import ./drawing { Pen, lerp, oval, placed, scatter, smooth_step, stroke }
import ./grounds
import ./sculpture { draw_sculpture }

// Blur runs from 0, which is sharp, to 1, which is a smudge.
pub data Appearance { kind: Kind, stars: F64, blur: F64 }

// The square that holds an attraction and its grounds.
const left = -160.0
const top = -270.0
const side = 320.0

// Weathering and blur both need a canvas of their own. Painting one is slow, so the latest is kept.
data Easel { sharp: Pen, soft: Pen, painted: (Kind, F64)? = none }

var easel: Easel? = none

// A reset of the graphics wipes the easel too. It isn't on the page, so this listens to the
// canvases that are, and hears before they paint themselves again.
task drop_wiped_easel { window.on_contextrestored(_ => @easel = none, capture: true) }

pub fn draw(pen: Pen, appearance: Appearance, seconds: F64) {
  Appearance { kind, stars, blur } = appearance
  if @easel is none {
    @easel = Easel { sharp: blank_pen(960), soft: blank_pen(128) }
  }

  current = @easel else return
  if current.painted != (kind, stars) {
    paint(current.sharp, kind, stars)
    @easel = Easel { ..current, painted: (kind, stars) }
  }

  opacity = pen.global_alpha
  focus = smooth_step(0.15, 0.0, blur)
  if focus > 0.0 and stars > 8.5 {
    pen.global_alpha = opacity * focus
    grounds.draw_glory(pen, seconds)
  }

  if blur > 0.0 {
    smear(current.soft, current.sharp.canvas, blur)
    pen.global_alpha = opacity
    pen.draw_image(current.soft.canvas, left, top, side, side)
  }

  pen.global_alpha = opacity * focus
  pen.draw_image(current.sharp.canvas, left, top, side, side)
  pen.global_alpha = opacity
}

fn blank_pen(pixels: Int) -> Pen {
  canvas = document.create_element("canvas")
  canvas.width = pixels
  canvas.height = pixels
  canvas.get_context("2d") else panic("a new canvas has no 2D context")
}

// Wipes an easel's canvas, and sets its pen to an attraction's units.
fn start_afresh(pen: Pen) {
  scale = F64(pen.canvas.width) / side
  pen.set_transform(scale, 0, 0, scale, -left * scale, -top * scale)
  pen.global_alpha = 1
  pen.global_composite_operation = :source_over
  pen.clear_rect(left, top, side, side)
}

fn paint(pen: Pen, kind: Kind, stars: F64) {
  start_afresh(pen)
  neglect = ((7.0 - stars) / 6.0).clamp(0.0, 1.0)
  placed(pen, 0, 0, lerp(0.36, 1.0, stars / 10.0), () => {
    pen.rotate(-0.14 * neglect.powi(3))
    pen.translate(-100, -198)
    draw_sculpture(pen, kind)
    weather(pen, neglect)
  })

  // The grounds go in last, so that they aren't weathered with the sculpture.
  grounds.draw_in_front(pen, stars)
  grounds.draw_behind(pen, stars)
}

// Dust and rust land only where the sculpture has been painted.
fn weather(pen: Pen, neglect: F64) {
  pen.global_composite_operation = :source_atop
  pen.fill_style = "rgb(168 150 128 / {0.62 * neglect})"
  pen.fill_rect(-10, -10, 220, 220)
  for stain in 0..(34.0 * neglect.powi(2)).to_int_clamped(0, 34) {
    (x, y) = (200.0 * scatter(stain, 21), 200.0 * scatter(stain, 22))
    oval(pen, "#8a4a2499", x, y, 4.0 + 8.0 * scatter(stain, 23), 5)
    stroke(pen, "#8a4a2466", 2.5, "M{x} {y}v{24.0 * scatter(stain, 24)}")
  }
}

// Safari has no blur filter for a canvas, so this averages copies that are spread in a spiral.
fn smear(pen: Pen, sharp: HTMLCanvasElement, blur: F64) {
  copies = 24
  golden_angle = 2.39996
  start_afresh(pen)
  pen.global_composite_operation = :lighter
  pen.global_alpha = 1.0 / F64(copies)
  for index in 0..copies {
    reach = 30.0 * blur * (F64(index) / F64(copies)).sqrt()
    angle = golden_angle * F64(index)
    pen.draw_image(sharp, left + reach * angle.cos(), top + reach * angle.sin(), side, side)
  }
}
