// The road's surface, and all else that lies flat on the ground.
import browser
import ./camera { Camera, farthest, nearest }
import ./daylight { Light, css, mix }
import ./drawing { Pen, lerp }
import ./route

const half_width = 4.6
pub const lane_center = 2.2
const asphalt = 0x4b4453

pub fn draw(pen: Pen, camera: Camera, light: Light) {
  (from, to) = (camera.position + nearest, camera.position + farthest)
  shoulder = css(mix(light.sand, light.rock, 0.3))
  surface = css(mix(asphalt, light.horizon, 0.1))
  draw_ripples(pen, camera, light)
  ribbon(pen, camera, shoulder, from, to, half_width + 1.0, _ => 0.0)
  for exit in route.exits_near(camera.position) { draw_side_road(pen, camera, exit, surface) }

  ribbon(pen, camera, surface, from, to, half_width, _ => 0.0)
  for edge in [-half_width + 0.3, half_width - 0.3] {
    ribbon(pen, camera, "#fff6e0bb", from, to, 0.07, _ => edge)
  }

  first_dash = (camera.position / 14.0).floor() * 14.0
  for dash in 0..18 {
    start = first_dash + F64(dash) * 14.0
    ribbon(pen, camera, "#ffcf4d", start, start + 6.0, 0.12, _ => 0.0, steps: 1)
  }
}

// Stripes of darker sand rush by, which gives the sense of speed.
fn draw_ripples(pen: Pen, camera: Camera, light: Light) {
  first = (camera.position / 36.0).floor() * 36.0
  pen.fill_style = css(light.rock, 0.07)
  for stripe in 0..10 {
    near = camera.project(first + F64(stripe) * 36.0, 0.0)
    far = camera.project(first + F64(stripe) * 36.0 + 18.0, 0.0)
    pen.fill_rect(camera.frame.left, far.y, camera.frame.width(), near.y - far.y)
  }
}

fn draw_side_road(pen: Pen, camera: Camera, exit: Int, color: Str) {
  start = route.choosing_point(exit)
  ribbon(pen, camera, color, start, start + route.merge_offset, 2.4, position => {
    lane_center + route.detour_width * route.detour_at(exit, position)
  })
}

// Fills a strip of ground, whose middle is `across_at` each position.
fn ribbon(
  pen: Pen,
  camera: Camera,
  color: Str,
  from: F64,
  to: F64,
  half: F64,
  across_at: fn(F64) -> F64,
  steps: Int = 40,
) {
  start = max(from, camera.position + nearest)
  if start >= to { return }
  pen.begin_path()
  for step in -steps..=steps + 1 {
    // This goes down one side and up the other, in steps that are shorter near the camera.
    (side, count) = if step <= 0 { (-half, -step) } else { (half, step - 1) }
    position = lerp(start, to, (F64(count) / F64(steps)).powi(2))
    spot = camera.project(position, across_at(position) + side)
    pen.line_to(spot.x, spot.y)
  }

  pen.fill_style = color
  pen.fill()
}
