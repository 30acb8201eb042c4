// The view through the canvas: the desert, the highway and the car.
import browser
import ./backdrop
import ./camera { Camera, nearest }
import ./car
import ./daylight { light_at }
import ./highway
import ./drawing { Pen, placed, smooth_step }
import ./roadside
import ./route

pub data Scene { position: F64, is_moving: Bool, seconds: F64 }

const car_distance = 15.5

pub fn draw(pen: Pen, width: F64, height: F64, scene: Scene) {
  pen.save()
  frame = camera.aim(pen, width, height, 0.0)
  bend = 0.00022 * (scene.position / 170.0).sin()
  view_from = Camera { position: scene.position, across: highway.lane_center, bend, frame }
  day = route.day_at(scene.position)
  backdrop.draw(pen, frame, day, scene.seconds)
  highway.draw(pen, view_from, light_at(day))
  for planting in reverse roadside.ahead_of(scene.position) {
    stand(pen, view_from, planting.position, planting.across, planting.size / 10.0, () => {
      roadside.draw(pen, planting.scrub)
    })
  }

  draw_car(pen, view_from, scene)
  pen.restore()
}

// Draws something that stands on the ground, with `yards` to each of its own units. It fades in
// from the distance.
fn stand(pen: Pen, from: Camera, position: F64, across: F64, yards: F64, draw_it: fn()) {
  distance = position - from.position
  if distance < nearest { return }
  spot = from.project(position, across)
  placed(pen, spot.x, spot.y, spot.scale * yards, () => {
    pen.global_alpha = smooth_step(roadside.visible_distance, 220.0, distance)
    draw_it()
  })
}

fn draw_car(pen: Pen, from: Camera, scene: Scene) {
  bounce = if scene.is_moving {
    (scene.position / 5.0).sin()
  } else {
    (scene.seconds * 22.0).sin() * 0.3
  }

  spot = from.project(from.position + car_distance, from.across)
  placed(pen, spot.x, spot.y, 1.0, () => car.draw(pen, bounce, 0.0, not scene.is_moving))
}
