// Where things are along the highway. A position is in the scenery's own yards from the start,
// which are far longer than real ones, so that a mile goes by in a moment.
import ../rules/road { Exit, all_exits, exit_count, mile_of, road_miles }
import ../rules/trip { Trip }
import ./drawing { smooth_step }

const yards_per_mile = 120.0
pub const road_end = F64(road_miles) * yards_per_mile + 200.0

// How far the side road swings out from the highway.
pub const detour_width = 22.0

// These are measured from the point where the car waits for the driver to choose.
pub const billboard_offset = 36.0
pub const exit_sign_offset = 44.0
pub const parking_offset = 60.0
pub const attraction_offset = 100.0
pub const merge_offset = 170.0

// Nothing at an exit is drawn from further off than this, so the next one can't be seen while the
// driver is still choosing or parked.
pub const sight_distance = 230.0

pub fn choosing_point(exit: Int) -> F64 { (2.0 + 2.5 * F64(exit)) * yards_per_mile }

// Where the car has to get to before anything more can happen.
pub fn destination(trip: Trip) -> F64 {
  if trip.is_over() { return road_end }
  choosing_point(trip.exit) + (if trip.is_parked { parking_offset } else { 0.0 })
}

pub fn mile_at(position: F64) -> F64 { min(position / yards_per_mile, F64(road_miles)) }

// The side road doesn't count, so it gives an exit's own number until the car has left there.
pub fn odometer_at(position: F64) -> Int {
  here = all_exits.first_where(exit => 0.0 <= position - choosing_point(exit) <= parking_offset)
  if here is some(exit) { mile_of(exit) } else { mile_at(position).to_int_clamped(0, road_miles) }
}

pub fn day_at(position: F64) -> F64 { position / road_end }

// How far out the side road of this exit is, from 0 on the highway to 1 at the attraction.
pub fn detour_at(exit: Int, position: F64) -> F64 {
  along = position - choosing_point(exit)
  smooth_step(16.0, 72.0, along) - smooth_step(110.0, merge_offset, along)
}

// How far the camera has turned to face the attraction, if the driver has taken this exit.
pub fn turn_at(exit: Int, position: F64) -> F64 {
  along = position - choosing_point(exit)
  smooth_step(0.0, parking_offset, along) - smooth_step(parking_offset, 140.0, along)
}

// Whether this point is clear of every exit's side road.
pub fn is_open_country(position: F64) -> Bool {
  (position - choosing_point(0)).floor_mod(choosing_point(1) - choosing_point(0)) > merge_offset
}

// The exits that have something in view.
pub fn exits_near(position: F64) -> List<Exit> {
  all_exits.filter(exit => -sight_distance < position - choosing_point(exit) < merge_offset)
}

test "while the driver chooses or is parked, no other exit is in view" {
  exit = each(0..exit_count)
  expect exits_near(choosing_point(exit)) == [exit]
  expect exits_near(choosing_point(exit) + parking_offset) == [exit]
}

test "the odometer counts each mile in turn" {
  readings = List.filled_by(5001, yard => odometer_at(F64(yard)))
  expect readings[0] == 0 and readings.last() == road_miles
  for yard in 1..readings.size { expect readings[yard] - readings[yard - 1] is 0 | 1 }
}

expect exits_near(0.0).is_empty() and exits_near(road_end).is_empty()
expect mile_at(choosing_point(15)) == 39.5 and mile_at(road_end) == 40.0
