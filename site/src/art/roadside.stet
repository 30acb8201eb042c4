// The cacti, rocks and telephone poles that line the highway.
import ./drawing { Pen, fill, lerp, oval, scatter, stroke }
import ./route

pub type Scrub = saguaro | prickly_pear | boulder | sagebrush | pole

pub data Planting { scrub: Scrub, position: F64, across: F64, size: F64 }

const spacing = 6.0
pub const visible_distance = 330.0

pub fn ahead_of(position: F64) -> List<Planting> {
  first = (position / spacing).to_int_clamped(0, 999_999) + 1
  List.filled_by((visible_distance / spacing).to_int_clamped(0, 999), i => planting(first + i))
}

fn planting(index: Int) -> Planting {
  position = F64(index) * spacing
  if index % 10 == 3 {
    return Planting { scrub: :pole, position, across: -26.0, size: 1.0 }
  }

  // Nothing grows on a side road, or where it would hide a billboard or an attraction.
  is_left = index % 2 == 0
  clearance = if is_left { 24.0 } else if route.is_open_country(position) { 10.0 } else { 58.0 }
  distance = clearance + 70.0 * scatter(index, 6).powi(2)
  is_verge = index % 6 == 0
  Planting {
    scrub: if is_verge {
      :sagebrush
    } else {
      Scrub.all[(scatter(index, 7) * 4.0).to_int_clamped(0, 3)]
    },
    position,
    across: if is_verge {
      -lerp(7.0, 16.0, scatter(index, 9))
    } else if is_left {
      -distance
    } else {
      distance
    },
    size: lerp(0.7, 1.3, scatter(index, 8)),
  }
}

// Each is drawn in tenths of a yard, standing on the origin.
pub fn draw(pen: Pen, scrub: Scrub) {
  oval(pen, "#4a203022", -4, 0, 15, 1.8)
  match scrub {
    :saguaro => {
      stroke(pen, "#3f7d55", 7, "M0-3V-56M0-22h-8q-5 0-5-6v-12M0-30h8q5 0 5-6v-10")
      stroke(pen, "#62a06a", 1.6, "M1.5-3V-56M-12-29v-11M14.4-37v-9")
    }
    :prickly_pear => {
      oval(pen, "#4f8f5c", 0, -7, 6, 7.5)
      oval(pen, "#62a06a", -7, -16, 5, 6)
      oval(pen, "#3f7d55", 6, -18, 4.5, 6)
      oval(pen, "#e8527a", 7, -25, 2, 2)
    }
    :boulder => {
      fill(pen, "#b9694a", "M-17 0l4-12l11-6l12 4l7 14z")
      fill(pen, "#d68b60", "M-2-18l12 4l7 14h-13z")
    }
    :sagebrush => stroke(pen, "#8a9455", 1.3, "M0 0l-8-5M0 0l-5-8M0 0v-10M0 0l5-8M0 0l8-4")
    :pole => {
      stroke(pen, "#6b4636", 2.6, "M0 0V-104M-14-94h28M-10-84h20")
      stroke(pen, "#bfe3e0", 2, "M-12-97v-1M12-97v-1M-8-87v-1M8-87v-1")
    }
  }
}
