// How one exit's attraction appears from each point on the road.
import ../rules/road { Exit, Road, Sighting, Stars, mile_of }
import ../rules/trip { Trip }
import ./attraction { Appearance }
import ./drawing { lerp, smooth_step }
import ./route

// The scene is given the truth only where the driver has stopped, so it can't give anything away.
pub data Site { exit: Exit, sighting: Sighting, stars: Stars? }

const blur_from_highway = 0.35

pub fn sites_near(position: F64, road: Road, trip: Trip) -> List<Site> {
  claim every near in result {
    near.sighting == road.sighting(near.exit) and near.is_visited() == trip.stops.has(near.exit)
  }

  claim if trip.is_on(road) {
    every near in result {
      if near.stars is some(stars) { stars == road.stars(near.exit) }
    }
  }

  route.exits_near(position).map(exit => {
    Site { exit, sighting: road.sighting(exit), stars: trip.stars_seen(exit) }
  })
}

// What the exit sign and the billboard say.
pub data Lettering {
  exit: Text,
  presenter: Text,
  title: Text,
  boast: Text,
  unit: Text,
  pitch: Text,
}

pub fn Site.lettering(self) -> Lettering {
  Lettering {
    exit: "{mile_of(@exit)}",
    presenter: "{@sighting.owner.title.upper_ascii()} PRESENTS",
    title: @sighting.kind.title,
    boast: "{@sighting.boast}",
    unit: if @sighting.boast == 1 { "STAR!" } else { "STARS!" },
    pitch: @sighting.kind.pitch,
  }
}

pub fn Site.is_visited(self) -> Bool { @stars is not none }

// It sharpens all the way to the exit, but is only clear from the end of the side road. On the way
// there, it swells or shrinks from what it looked like to what it is.
pub fn Site.appearance(self, position: F64) -> Appearance {
  // Unless the driver has pulled in, it's never in focus, and is only as good as it looks.
  claim if not @is_visited() and position.is_finite() {
    result.blur >= 0.3 and result.stars == F64(@sighting.looks)
  }

  along = position - route.choosing_point(@exit)
  hazy = lerp(1.0, blur_from_highway, smooth_step(-route.sight_distance, 0.0, along))
  clarity = if @is_visited() { smooth_step(8.0, route.parking_offset - 4.0, along) } else { 0.0 }
  looks = F64(@sighting.looks)
  Appearance {
    kind: @sighting.kind,
    stars: lerp(looks, F64(@stars else @sighting.looks), clarity),
    blur: hazy * (1.0 - clarity),
  }
}

pub fn Site.opacity(self, position: F64) -> F64 {
  smooth_step(-route.sight_distance, -90.0, position - route.choosing_point(@exit))
}
