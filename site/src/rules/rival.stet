// Aunt Prudence, the sensible rival. She drives the same road with her own film and notebook, and
// makes each choice from an Outlook alone.
import ./outlook { Outlook }
import ./road { Exit, Road, exit_count, mile_of }
import ./trip { Move, Trip, exposures, outlook_keeps_secrets }

// The fewest stars that she'll spend an exposure on. She wants one fewer every ten miles, and takes
// whatever comes once there are no more exits than exposures.
pub fn standard(exits_left: Int, film: Int) -> Int {
  if exits_left <= film { return 1 }
  match exits_left {
    13.. => 8
    9..=12 => 7
    5..=8 => 6
    else => 5
  }
}

// She never gets fussier from one exit to the next, whether or not she has taken a photo.
pub proof fn standards_only_fall(exits_left: Int, film: Int) {
  require 1 <= exits_left <= exit_count and 1 <= film <= exposures
  claim standard(exits_left - 1, film - 1) <= standard(exits_left, film)
  claim standard(exits_left - 1, film) <= standard(exits_left, film)
}

// The rule as the player is told it, in miles: 8 stars at first, and one fewer every ten miles.
pub proof fn standards_fall_with_the_miles(exit: Exit, film: Int) {
  require 1 <= film <= exposures

  spec exits_left = exit_count - exit
  claim standard(exits_left, film) == if exits_left <= film { 1 } else { 8 - mile_of(exit) / 10 }

  // Ten miles on, which is four exits, she wants less than she did, unless she'd take anything.
  claim if exits_left > max(film, 4) {
    every film_then in 1..=film {
      standard(exits_left - 4, film_then) < standard(exits_left, film)
    }
  }
}

pub fn choose(outlook: Outlook) -> Move {
  spec bar = standard(outlook.exits_left, outlook.film)

  // Once parked, she photographs what meets her standard. She settles for less only if she hasn't
  // the gas to use all her film elsewhere.
  claim if outlook.stars is some(stars) {
    result == if stars >= bar or outlook.stops_left < outlook.film { :take_photo } else { :leave }
  }

  // On the highway, she stops if the middle of the range meets her standard. With gas to spare,
  // she allows it half a star.
  claim if outlook.stars is none {
    twice_the_shortfall = 2 * bar - outlook.range().low - outlook.range().high
    is_worth_a_stop =
      twice_the_shortfall <= 0 or (twice_the_shortfall == 1 and outlook.stops_left > outlook.film)
    result == if is_worth_a_stop { :pull_in } else { :drive_past }
  }

  // So she never passes a sure thing, or spends gas on what can't be good enough.
  claim if outlook.stars is none and outlook.range().low <= outlook.range().high {
    (if outlook.range().low >= bar { result == :pull_in })
      and (if outlook.range().high < bar { result == :drive_past })
  }

  wanted = standard(outlook.exits_left, outlook.film)
  has_spare_stop = outlook.stops_left > outlook.film
  if outlook.stars is some(stars) {
    // If she walked away now with too few stops left, an exposure would go home unused.
    can_walk_away = outlook.stops_left >= outlook.film
    return if stars < wanted and can_walk_away { :leave } else { :take_photo }
  }

  // While she has a stop to spare she'll gamble on a fair chance, and then only on a likely one.
  range = outlook.range()
  benefit_of_doubt = if has_spare_stop { 1 } else { 0 }
  if range.low + range.high + benefit_of_doubt >= 2 * wanted { :pull_in } else { :drive_past }
}

// Her standard as she came to an exit, or none if she had no film by then.
pub spec fn standard_at(trip: Trip, exit: Exit) -> Int? {
  film = exposures - trip.album.count(photo => photo < exit)
  if film == 0 { none } else { standard(exit_count - exit, film) }
}

// Whatever she stopped at and left without a photo was below her standard at that exit.
pub spec fn left_only_duds(road: Road, trip: Trip) -> Bool {
  every stop in trip.stops {
    if stop < trip.exit and not trip.album.has(stop) {
      standard_at(trip, stop) is some(wanted) and road.stars(stop) < wanted
    }
  }
}

// How a trip ends if each move from here on is the one that she chooses from its outlook.
spec fn played_out(trip: Trip) -> Trip {
  claim result.carries_on_from(trip) and result.is_over()
  decreases trip.moves_to_go()

  outlook = trip.outlook() else return trip
  played_out(trip.after(choose(outlook)))
}

pub fn drive(road: Road) -> Trip {
  claim result.is_on(road)
  claim result == played_out(Trip(road))
  claim left_only_duds(road, result)
  claim terminates

  // However poor the road, she comes home with all six photos.
  claim result.is_over() and result.album.size == exposures

  var trip = Trip(road)
  while trip.outlook() is some(outlook) {
    invariant trip.is_on(road) and trip.film <= exit_count - trip.exit
    invariant trip.film <= trip.stops_left() + (if trip.is_parked { 1 } else { 0 })
    invariant played_out(trip) == played_out(Trip(road))
    invariant left_only_duds(road, trip)
    decreases trip.moves_to_go()

    _ = trip.make(choose(outlook))
  }

  trip
}

// She sees only what you could see. Take two roads that look the same from the highway as far as
// some exit, and that agree on the worth of what she has stopped at before it. However else they
// differ, she takes that exit on both or on neither. If it's worth the same on both, she also makes
// the same choice about the photo.
pub proof fn never_peeks(a: Road, b: Road, here: Exit) {
  require every exit in 0..=here { a.sighting(exit) == b.sighting(exit) }
  require every stop in drive(a).stops {
    if stop < here { a.stars(stop) == b.stars(stop) }
  }

  claim drive(a).stops.has(here) == drive(b).stops.has(here)
  claim if a.stars(here) == b.stars(here) { drive(a).album.has(here) == drive(b).album.has(here) }
  claim (drive(a).exit > here) == (drive(b).exit > here)

  stays_in_step(a, b, Trip(a), Trip(b), here)
}

// This follows her along both roads at once, a move at a time.
proof fn stays_in_step(a: Road, b: Road, on_a: Trip, on_b: Trip, here: Exit) {
  require on_a.is_on(a) and on_b.is_on(b)
  require on_a.exit == on_b.exit and on_a.is_parked == on_b.is_parked
  require on_a.stops == on_b.stops and on_a.album == on_b.album
  require every exit in 0..=here { a.sighting(exit) == b.sighting(exit) }
  require every stop in played_out(on_a).stops {
    if stop < here { a.stars(stop) == b.stars(stop) }
  }

  claim played_out(on_a).stops.has(here) == played_out(on_b).stops.has(here)
  claim if a.stars(here) == b.stars(here) {
    played_out(on_a).album.has(here) == played_out(on_b).album.has(here)
  }

  claim (played_out(on_a).exit > here) == (played_out(on_b).exit > here)
  decreases on_a.moves_to_go()

  outlook = on_a.outlook() else return
  if on_a.exit > here { return }
  if on_a.exit == here and on_a.is_parked and a.stars(here) != b.stars(here) { return }
  outlook_keeps_secrets(on_a, on_b)
  stays_in_step(a, b, on_a.after(choose(outlook)), on_b.after(choose(outlook)), here)
}
