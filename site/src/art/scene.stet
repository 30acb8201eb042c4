// The view through the canvas: the desert, the highway, what stands beside it and the car.
import browser
import ./attraction
import ./backdrop
import ./camera { Camera, nearest }
import ./car
import ./daylight { light_at }
import ./drawing { Pen, placed, smooth_step }
import ./highway
import ./roadside { Planting }
import ./route
import ./signs
import ./site { Site }

pub data Scene { position: F64, sites: List<Site>, film: Int, is_moving: Bool = false }

type Prop = scrub(Planting) | billboard(Site) | exit_sign(Site) | wonder(Site)

// `yards` is the size of one of the prop's own units.
data Placement { prop: Prop, position: F64, across: F64, yards: F64 }

const car_distance = 15.5

// Clouds drift and rays turn by `seconds`.
pub fn draw(pen: Pen, width: F64, height: F64, scene: Scene, seconds: F64) {
  pen.save()
  turn = scene.over_stops(exit => route.turn_at(exit, scene.position))
  eye = Camera {
    position: scene.position,
    across: scene.car_across(0.0),
    bend: 0.00022 * (scene.position / 170.0).sin() * (1.0 - turn),
    frame: camera.aim(pen, width, height, turn),
  }

  day = route.day_at(scene.position)
  backdrop.draw(pen, eye.frame, day, seconds)
  highway.draw(pen, eye, light_at(day))
  for placement in scene.placements().sorted_by(it => -it.position) {
    draw_prop(pen, eye, placement, seconds)
  }

  draw_car(pen, eye, scene, seconds)
  pen.restore()
}

// Adds up an amount over the nearby exits that the driver has taken.
fn Scene.over_stops(self, amount: fn(Int) -> F64) -> F64 {
  var total = 0.0
  for near in @sites {
    if near.is_visited() { total += amount(near.exit) }
  }

  total
}

// How far right of the center line the car will be, this many yards from now.
fn Scene.car_across(self, ahead: F64) -> F64 {
  detour = @over_stops(exit => route.detour_at(exit, @position + car_distance + ahead))
  highway.lane_center + route.detour_width * detour
}

fn Scene.placements(self) -> List<Placement> {
  var all = roadside.ahead_of(@position).map(it => {
    Placement { prop: :scrub(it), position: it.position, across: it.across, yards: it.size / 10.0 }
  })

  for near in @sites {
    start = route.choosing_point(near.exit)
    all.push(Placement {
      prop: :billboard(near),
      position: start + route.billboard_offset,
      across: -12.8,
      yards: 0.05,
    })

    all.push(Placement {
      prop: :exit_sign(near),
      position: start + route.exit_sign_offset,
      across: 7.4,
      yards: 0.05,
    })

    all.push(Placement {
      prop: :wonder(near),
      position: start + route.attraction_offset,
      across: 39.0,
      yards: 0.1,
    })
  }

  all
}

fn draw_prop(pen: Pen, eye: Camera, placement: Placement, seconds: F64) {
  distance = placement.position - eye.position
  opacity = match placement.prop {
    :scrub(_) => smooth_step(roadside.visible_distance, 220.0, distance)
    :billboard(near) | :exit_sign(near) => near.opacity(eye.position)

    // An attraction fades as the car drives by, or it would fill the view and then vanish.
    :wonder(near) => near.opacity(eye.position) * smooth_step(14.0, 30.0, distance)
  }

  if distance < nearest or opacity == 0.0 { return }
  spot = eye.project(placement.position, placement.across)
  placed(pen, spot.x, spot.y, spot.scale * placement.yards, () => {
    pen.global_alpha = opacity
    match placement.prop {
      :scrub(planting) => roadside.draw(pen, planting.scrub)
      :billboard(near) => signs.draw_billboard(pen, near)
      :exit_sign(near) => signs.draw_exit_sign(pen, near)
      :wonder(near) => attraction.draw(pen, near.appearance(eye.position), seconds)
    }
  })
}

fn draw_car(pen: Pen, eye: Camera, scene: Scene, seconds: F64) {
  bounce = if scene.is_moving { (scene.position / 5.0).sin() } else { (seconds * 22.0).sin() * 0.3 }
  lean = if scene.is_moving { (scene.car_across(1.0) - eye.across) * 0.2 } else { 0.0 }
  spot = eye.project(eye.position + car_distance, eye.across)
  placed(
    pen,
    spot.x,
    spot.y,
    1.0,
    () => car.draw(pen, bounce, lean, not scene.is_moving, scene.film),
  )
}
