// What surrounds a sculpture shows how good it is. A poor one has weeds and a vulture, and a fine
// one has bunting and a crowd. The origin is on the ground, under the middle of the sculpture.
import browser
import math { tau }
import ./drawing { Pen, box, cream, disc, fill, ink, lerp, oval, placed, scatter, stroke }

const party_colors: List<Text> = ["#e23b2e", "#ffd23a", "#21a3a0", "#ff7fb0", "#3572c4"]

fn party_color(index: Int) -> Str { party_colors[index % party_colors.size] }

// This paints under what's there already, so it goes from front to back. Here and below, `stars`
// may be a fraction, while the truth is coming into focus.
pub fn draw_behind(pen: Pen, stars: F64) {
  pen.global_composite_operation = :destination_over
  if stars > 6.5 { draw_bunting(pen) }
  if stars > 7.5 { placed(pen, -112, 0, 1.0, () => draw_balloons(pen)) }
  oval(
    pen,
    if stars > 5.5 { "#7fb069" } else { "#c99a62" },
    0,
    2,
    min(80.0 + 8.0 * stars, 136.0),
    12,
  )
}

pub fn draw_in_front(pen: Pen, stars: F64) {
  if stars < 4.5 { draw_weeds(pen) }
  if stars < 2.5 { draw_vulture(pen) }
  for visitor in 0..((stars - 3.5) * 1.7).to_int_clamped(0, 11) {
    side = if visitor % 2 == 0 { 1.0 } else { -1.0 }
    x = side * (34.0 + F64(visitor * 37 % 84))
    placed(pen, x, 6.0 + 6.0 * scatter(visitor, 11), lerp(0.75, 1.1, scatter(visitor, 12)), () => {
      draw_visitor(pen, visitor)
    })
  }
}

fn draw_bunting(pen: Pen) {
  stroke(pen, cream, 2.5, "M-128 2V-72M128 2V-72")
  stroke(pen, ink, 0.8, "M-128-70Q0-10 128-70")
  for flag in 0..19 {
    along = (F64(flag) + 0.5) / 19.0
    placed(pen, lerp(-128.0, 128.0, along), -70.0 + 120.0 * along * (1.0 - along), 1.0, () => {
      fill(pen, party_color(flag), "M-5 0h10l-5 12z")
    })
  }
}

fn draw_balloons(pen: Pen) {
  for balloon, (x, y) in [(-14.0, -112.0), (10.0, -104.0), (-1.0, -126.0)] {
    oval(pen, party_color(balloon), x, y, 8, 10)
    stroke(pen, cream, 0.7, "M-16-70L{x} {y}")
  }
}

fn draw_visitor(pen: Pen, visitor: Int) {
  stroke(pen, ink, 2, "M-2 0v-8M2 0v-8")
  box(pen, party_color(visitor), -4, -17, 8, 11, radius: 3)
  if visitor % 3 == 2 { stroke(pen, party_color(visitor), 2, "M-3-15l-4-7M3-15l4-7") }
  disc(pen, if visitor % 3 == 1 { "#8a5a3a" } else { "#f0b98f" }, 0, -20, 3.4)
}

fn draw_weeds(pen: Pen) {
  for x in [-58.0, -30.0, 14.0, 44.0, 66.0] {
    placed(
      pen,
      x,
      6,
      1.0,
      () => stroke(pen, "#7d7a3f", 1.3, "M0 0l-7-7M0 0l-2-13M0 0l4-11M0 0l8-5"),
    )
  }
}

fn draw_vulture(pen: Pen) {
  stroke(pen, "#6b4636", 3, "M-74 6l2-34M-90 6l-2-22M-94-8l24-10")
  fill(pen, ink, "M-84-26q2-20 14-19q8 2 5 12q-3 6-19 7z")
  stroke(pen, "#e89a8a", 2.4, "M-67-42q3-8 7-3")
  fill(pen, "#f2b632", "M-61-47l6 4l-6 0z")
}

// The very best have rays behind them. Unlike the rest, these turn as time goes by.
pub fn draw_glory(pen: Pen, seconds: F64) {
  glow = pen.create_radial_gradient(0, -100, 20, 0, -100, 190)
  glow.add_color_stop(0, "#fff3b0ee")
  glow.add_color_stop(1, "#fff3b000")
  pen.fill_style = glow
  pen.begin_path()
  for ray in 0..14 {
    angle = F64(ray) * tau / 14.0 + seconds * 0.1
    pen.move_to(0, -100)
    pen.arc(0, -100, 190, angle, angle + tau / 28.0)
  }

  pen.fill()
}
