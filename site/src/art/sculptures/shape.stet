// A sculpture is a list of shapes, from back to front. It fills a square of 200 units, whose bottom
// edge is the ground. Paths are written as in SVG.
import browser
import ../drawing { Pen, disc, fill, ink, oval, stroke }

// The first three have an outline.
pub type Shape =
  | solid(color: Text, path: Text)
  | tube(color: Text, width: F64, path: Text)
  | ball(color: Text, x: F64, y: F64, radius_x: F64, radius_y: F64)
  | patch(color: Text, path: Text)
  | line(color: Text, width: F64, path: Text)
  | dot(color: Text, x: F64, y: F64, radius: F64)
  | eye(x: F64, y: F64, radius: F64)

const outline = 2.2

pub fn draw_shape(pen: Pen, shape: Shape) {
  match shape {
    :solid(color, path) => {
      stroke(pen, ink, 2.0 * outline, path)
      fill(pen, color, path)
    }
    :tube(color, width, path) => {
      stroke(pen, ink, width + 2.0 * outline, path)
      stroke(pen, color, width, path)
    }
    :ball(color, x, y, radius_x, radius_y) => {
      oval(pen, ink, x, y, radius_x + outline, radius_y + outline)
      oval(pen, color, x, y, radius_x, radius_y)
    }
    :patch(color, path) => fill(pen, color, path)
    :line(color, width, path) => stroke(pen, color, width, path)
    :dot(color, x, y, radius) => disc(pen, color, x, y, radius)
    :eye(x, y, radius) => {
      draw_shape(pen, :ball("white", x, y, radius, radius))
      disc(pen, ink, x - radius * 0.2, y, radius * 0.55)
      disc(pen, "white", x - radius * 0.35, y - radius * 0.2, radius * 0.18)
    }
  }
}
