// The Old Trucker, who knows the whole road, and so brings home the best album that there is.
import ./road { Exit, Road, exit_count, most_stars }
import ./trip { Trip, exposures }

// The most that anyone could still score from this exit on. It tries every way to spend the film,
// of which there are fewer than 15,000.
fn best_from(road: Road, exit: Int, film: Int) -> Int {
  require 0 <= exit <= exit_count and film >= 0
  claim 0 <= result <= most_stars * (exit_count - exit)

  if exit == exit_count or film == 0 { return 0 }
  with_photo = road.stars(exit) + best_from(road, exit + 1, film - 1)
  max(with_photo, best_from(road, exit + 1, film))
}

// He's held to the same rules as everyone else.
pub fn drive(road: Road) -> Trip {
  claim result.is_over() and result.is_on(road)
  claim result.score() == best_from(road, 0, exposures)
  claim terminates

  var trip = Trip(road)
  while not trip.is_over() {
    invariant trip.is_on(road) and not trip.is_parked and trip.stops.size == trip.album.size
    invariant trip.score() + best_from(road, trip.exit, trip.film) == best_from(road, 0, exposures)
    decreases exit_count - trip.exit

    with_photo = road.stars(trip.exit) + best_from(road, trip.exit + 1, trip.film - 1)
    if with_photo >= best_from(road, trip.exit + 1, trip.film) {
      _ = trip.make(:pull_in)
      _ = trip.make(:take_photo)
    } else {
      _ = trip.make(:drive_past)
    }
  }

  trip
}

// His score, by a way that's quick enough to try on thousands of roads at one press of a button.
pub fn score(road: Road) -> Int {
  claim result == drive(road).score()

  // For each amount of film, this has the most that could be scored at the exits done so far.
  var best = List.filled(exposures + 1, 0)
  for exit in reverse 0..exit_count {
    invariant every film in 0..=exposures { best[film] == best_from(road, exit, film) }

    best = List.filled_by(exposures + 1, film => if film == 0 {
      0
    } else {
      max(road.stars(exit) + best[film - 1], best[film])
    })
  }

  best[exposures]
}

// The all-knowing score is never below that of any trip on the same road, finished or not.
pub proof fn is_never_beaten(road: Road, trip: Trip) {
  require trip.is_on(road)
  claim drive(road).score() >= trip.score()

  no_album_beats_the_best(road, trip.album, 0, exposures)
}

// This follows best_from along the road, taking each photo off the album as its exit goes by.
proof fn no_album_beats_the_best(road: Road, album: [Exit], exit: Int, film: Int) {
  require 0 <= exit <= exit_count and album.size <= film
  require every photo in album { photo >= exit }
  require every later in 0..album.size {
    every earlier in 0..later { album[earlier] < album[later] }
  }

  claim album.sum(photo => road.stars(photo)) <= best_from(road, exit, film)
  decreases exit_count - exit

  if album.is_empty() { return }
  if album[0] == exit {
    no_album_beats_the_best(road, album[1..], exit + 1, film - 1)
  } else {
    no_album_beats_the_best(road, album, exit + 1, film)
  }
}
