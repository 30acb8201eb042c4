// The sky, the mesas and the bare desert.
import browser
import math { pi }
import ./camera { Frame }
import ./daylight { Color, Light, css, light_at, mix }
import ./drawing { Pen, box, disc, fill, lerp, placed, scatter }

pub fn draw(pen: Pen, frame: Frame, day: F64, seconds: F64) {
  light = light_at(day)
  band(pen, frame, frame.top, 1.0, light.sky, light.horizon)
  draw_sun(pen, light, day)
  draw_clouds(pen, frame, light, day * 900.0 + seconds * 3.0)
  draw_mesas(pen, frame, mix(light.rock, light.horizon, 0.62), day * 500.0 + 90.0, 0.8)
  draw_mesas(pen, frame, mix(light.rock, light.horizon, 0.3), day * 1100.0 + 2050.0, 0.5)
  band(pen, frame, 0.0, frame.bottom, mix(light.sand, light.horizon, 0.45), light.sand)
}

fn band(pen: Pen, frame: Frame, top: F64, bottom: F64, top_color: Color, bottom_color: Color) {
  gradient = pen.create_linear_gradient(0, top, 0, bottom)
  gradient.add_color_stop(0, css(top_color))
  gradient.add_color_stop(1, css(bottom_color))
  pen.fill_style = gradient
  pen.fill_rect(frame.left, top, frame.width(), bottom - top)
}

// It sets at the end of the road.
fn draw_sun(pen: Pen, light: Light, day: F64) {
  x = lerp(390.0, -20.0, day)
  y = -45.0 - 250.0 * (lerp(0.14, 1.0, day) * pi).sin()
  radius = lerp(30.0, 62.0, day.powi(4))
  for glow in [2.8, 2.0, 1.4] { disc(pen, css(light.sun, 0.13), x, y, radius * glow) }

  disc(pen, css(light.sun), x, y, radius)
}

// The numbers of the things that show in the frame, if there's one to each stretch of this width.
fn slots_in(frame: Frame, drift: F64, width: F64) -> (Int, Int) {
  first = ((frame.left + drift) / width).floor().to_int_clamped(-999_999, 999_999)
  (first - 1, first + (frame.width() / width).to_int_clamped(0, 99) + 3)
}

fn draw_clouds(pen: Pen, frame: Frame, light: Light, drift: F64) {
  (first, last) = slots_in(frame, drift, 310.0)
  for slot in first..last {
    x = (F64(slot) + scatter(slot, 1) * 0.6) * 310.0 - drift
    y = lerp(-120.0, frame.top + 60.0, scatter(slot, 2))
    placed(pen, x, y, lerp(0.6, 1.25, scatter(slot, 3)), () => {
      fill(pen, css(light.cloud, 0.85), cloud)
      box(pen, css(light.cloud, 0.5), -30, 6, 125, 7, radius: 3.5)
    })
  }
}

const cloud =
  "M-70 0a14 14 0 0 1 14-17a22 22 0 0 1 30-14a29 29 0 0 1 54 5a19 19 0 0 1 29 12a12 12 0 0 1 12 14z"

const mesas: List<Text> = [
  "M-170 1L-105-34L-96-84L-60-88L20-86L30-76L62-76L72-32L160 1z",
  "M-130 1L-50-42L-44-118L-26-122L-20-70L-10-70L-6-104L26-108L36-40L130 1z",
  "M-210 1L-130-26L-120-54L-20-58L100-54L112-24L210 1z",
  "M-190 1Q-110-12-70-40T20-38T110-22T200 1z",
]

fn draw_mesas(pen: Pen, frame: Frame, color: Color, drift: F64, size: F64) {
  (first, last) = slots_in(frame, drift, 280.0)
  for slot in first..last {
    x = (F64(slot) + scatter(slot, 4) * 0.5) * 280.0 - drift
    outline = mesas[slot.floor_mod(mesas.size)]
    placed(pen, x, 0, size * lerp(0.7, 1.3, scatter(slot, 5)), () => fill(pen, css(color), outline))
  }
}
