// An outlook is all that a driver knows at an exit. The dashboard shows it to the player, and it's
// the only thing that the rival is given.
import ./road { Habit, Sighting, Stars, most_stars, thickest_haze, worst_habit }

pub data Outlook {
  // This counts the exit that the driver is at.
  exits_left: Int,
  film: Int,
  stops_left: Int,
  sighting: Sighting,

  // The owner's habit, once the driver has stopped at one of their attractions.
  habit: Habit?,

  // The truth, which the driver has only while parked at the attraction.
  stars: Stars?,
}

pub data StarRange { low: Int, high: Int }

pub fn StarRange.has(self, stars: Int) -> Bool { @low <= stars <= @high }

// The ratings that could look like this through the haze.
pub fn range_by_looks(sighting: Sighting) -> StarRange {
  StarRange {
    low: max(sighting.looks - thickest_haze, 1),
    high: min(sighting.looks + thickest_haze, most_stars),
  }
}

// The ratings that this billboard could be an exaggeration of.
pub fn range_by_billboard(sighting: Sighting, habit: Habit?) -> StarRange {
  StarRange {
    low: max(sighting.boast - (habit else worst_habit), 1),
    high: min(sighting.boast - (habit else 0), most_stars),
  }
}

// The ratings that fit both clues.
pub fn Outlook.range(self) -> StarRange {
  // It's no wider than the clues allow: a rating is in it just if some haze and habit explain them.
  claim every stars: Int {
    added = @sighting.boast - stars
    result.has(stars)
      == (1 <= stars <= most_stars
        and (@sighting.looks - stars).abs() <= thickest_haze
        and (if @habit is some(known) { added == known } else { 0 <= added <= worst_habit }))
  }

  looks = range_by_looks(@sighting)
  billboard = range_by_billboard(@sighting, @habit)
  StarRange { low: max(looks.low, billboard.low), high: min(looks.high, billboard.high) }
}
