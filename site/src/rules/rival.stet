// Aunt Prudence, the sensible rival. She drives the same road with her own film and notebook, and
// makes each choice from an Outlook alone.
import ./outlook { Outlook }
import ./road { Exit, Road, exit_count, mile_of }
import ./trip { Move, Trip, exposures }

// The fewest stars that she'll spend an exposure on. She wants one fewer every ten miles, and takes
// whatever comes once there are no more exits than exposures.
pub fn standard(exits_left: Int, film: Int) -> Int {
  if exits_left <= film { return 1 }
  match exits_left {
    13.. => 8
    9..=12 => 7
    5..=8 => 6
    else => 5
  }
}

// She never gets fussier from one exit to the next, whether or not she has taken a photo.
pub proof fn standards_only_fall(exits_left: Int, film: Int) {
  require 1 <= exits_left <= exit_count and 1 <= film <= exposures
  claim standard(exits_left - 1, film - 1) <= standard(exits_left, film)
  claim standard(exits_left - 1, film) <= standard(exits_left, film)
}

// The rule as the player is told it, in miles: 8 stars at first, and one fewer every ten miles.
pub proof fn standards_fall_with_the_miles(exit: Exit, film: Int) {
  require 1 <= film <= exposures

  spec exits_left = exit_count - exit
  claim standard(exits_left, film) == if exits_left <= film { 1 } else { 8 - mile_of(exit) / 10 }

  // Ten miles on, which is four exits, she wants less than she did, unless she'd take anything.
  claim if exits_left > max(film, 4) {
    every film_then in 1..=film {
      standard(exits_left - 4, film_then) < standard(exits_left, film)
    }
  }
}

pub fn choose(outlook: Outlook) -> Move {
  spec bar = standard(outlook.exits_left, outlook.film)

  // Once parked, she photographs what meets her standard. She settles for less only if she hasn't
  // the gas to use all her film elsewhere.
  claim if outlook.stars is some(stars) {
    result == if stars >= bar or outlook.stops_left < outlook.film { :take_photo } else { :leave }
  }

  // On the highway, she stops if the middle of the range meets her standard. With gas to spare,
  // she allows it half a star.
  claim if outlook.stars is none {
    twice_the_shortfall = 2 * bar - outlook.range().low - outlook.range().high
    is_worth_a_stop =
      twice_the_shortfall <= 0 or (twice_the_shortfall == 1 and outlook.stops_left > outlook.film)
    result == if is_worth_a_stop { :pull_in } else { :drive_past }
  }

  // So she never passes a sure thing, or spends gas on what can't be good enough.
  claim if outlook.stars is none and outlook.range().low <= outlook.range().high {
    (if outlook.range().low >= bar { result == :pull_in })
      and (if outlook.range().high < bar { result == :drive_past })
  }

  wanted = standard(outlook.exits_left, outlook.film)
  has_spare_stop = outlook.stops_left > outlook.film
  if outlook.stars is some(stars) {
    // If she walked away now with too few stops left, an exposure would go home unused.
    can_walk_away = outlook.stops_left >= outlook.film
    return if stars < wanted and can_walk_away { :leave } else { :take_photo }
  }

  // While she has a stop to spare she'll gamble on a fair chance, and then only on a likely one.
  range = outlook.range()
  benefit_of_doubt = if has_spare_stop { 1 } else { 0 }
  if range.low + range.high + benefit_of_doubt >= 2 * wanted { :pull_in } else { :drive_past }
}

pub fn drive(road: Road) -> Trip {
  claim result.is_on(road)

  // However poor the road, she comes home with all six photos.
  claim result.is_over() and result.album.size == exposures

  var trip = Trip(road)
  while trip.outlook() is some(outlook) {
    invariant trip.is_on(road) and trip.film <= exit_count - trip.exit
    invariant trip.film <= trip.stops_left() + (if trip.is_parked { 1 } else { 0 })

    _ = trip.make(choose(outlook))
  }

  trip
}
