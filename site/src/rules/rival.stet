// Aunt Prudence, the sensible rival. She drives the same road with her own film and notebook, and
// makes each choice from an Outlook alone.
import ./outlook { Outlook }
import ./road { Road, exit_count }
import ./trip { Move, Trip, exposures }

// The fewest stars that she'll spend an exposure on. She wants one fewer every ten miles, and takes
// whatever comes once there are no more exits than exposures.
pub fn standard(exits_left: Int, film: Int) -> Int {
  if exits_left <= film { return 1 }
  match exits_left {
    13.. => 8
    9..=12 => 7
    5..=8 => 6
    else => 5
  }
}

// She never gets fussier from one exit to the next, whether or not she has taken a photo.
pub proof fn standards_only_fall(exits_left: Int, film: Int) {
  require 1 <= exits_left <= exit_count and 1 <= film <= exposures
  claim standard(exits_left - 1, film - 1) <= standard(exits_left, film)
  claim standard(exits_left - 1, film) <= standard(exits_left, film)
}

pub fn choose(outlook: Outlook) -> Move {
  wanted = standard(outlook.exits_left, outlook.film)
  has_spare_stop = outlook.stops_left > outlook.film
  if outlook.stars is some(stars) {
    // If she walked away now with too few stops left, an exposure would go home unused.
    can_walk_away = outlook.stops_left >= outlook.film
    return if stars < wanted and can_walk_away { :leave } else { :take_photo }
  }

  // While she has a stop to spare she'll gamble on a fair chance, and then only on a likely one.
  range = outlook.range()
  benefit_of_doubt = if has_spare_stop { 1 } else { 0 }
  if range.low + range.high + benefit_of_doubt >= 2 * wanted { :pull_in } else { :drive_past }
}

pub fn drive(road: Road) -> Trip {
  claim result.is_on(road)

  // However poor the road, she comes home with all six photos.
  claim result.is_over() and result.album.size == exposures

  var trip = Trip(road)
  while trip.outlook() is some(outlook) {
    invariant trip.is_on(road) and trip.film <= exit_count - trip.exit
    invariant trip.film <= trip.stops_left() + (if trip.is_parked { 1 } else { 0 })

    _ = trip.make(choose(outlook))
  }

  trip
}
