// The camera follows the car. Pictures are drawn in units that make the view at least 520 high,
// with the origin at the point where a straight road would meet the horizon.
import browser
import ./drawing { Pen, lerp }

const focal_length = 700.0
const eye_height = 3.8
pub const nearest = 5.0
pub const farthest = 800.0

// The edges of the view.
pub data Frame { left: F64, right: F64, top: F64, bottom: F64 }

pub fn Frame.width(self) -> F64 { @right - @left }

pub fn Frame.height(self) -> F64 { @bottom - @top }

pub data Camera { position: F64, across: F64, bend: F64, frame: Frame }

// A point on the ground as it's seen, and the number of units that a yard takes up there.
pub data Spot { x: F64, y: F64, scale: F64 }

// `across` is in yards to the right of the highway's center line.
pub fn Camera.project(self, position: F64, across: F64) -> Spot {
  distance = max(position - @position, 1.0)
  scale = focal_length / distance
  Spot { x: (across - @across + @bend * distance * distance) * scale, y: eye_height * scale, scale }
}

// Sets the pen to the camera's units, on a canvas of this size. As `turn` goes from 0 to 1, the
// view swings right to face an attraction, and a narrow screen zooms in on it.
pub fn aim(pen: Pen, width: F64, height: F64, turn: F64) -> Frame {
  scale = min(width / lerp(850.0, 660.0, turn), height / 520.0)
  left = -width / scale / 2.0 + lerp(-35.0, 205.0, turn)
  bottom = 195.0 + (height / scale - 520.0) * 0.3
  top = bottom - height / scale
  pen.scale(scale, scale)
  pen.translate(-left, -top)
  Frame { left, right: left + width / scale, top, bottom }
}
