// What a driver did at an exit.
import ./road { Exit }
import ./trip { Trip }

pub table Outcome | label: Str {
  photographed    | "Photo"
  stopped         | "Stopped"
  passed          | "Passed"
  unreached       | "Trip over"
}

pub spec fn describes(shown: Outcome, trip: Trip, exit: Exit) -> Bool {
  (shown == :photographed) == trip.album.has(exit)
    and (shown == :stopped) == (trip.stops.has(exit) and not trip.album.has(exit))
    and (shown == :passed) == (exit < trip.exit and not trip.stops.has(exit))
}

pub fn outcome_at(trip: Trip, exit: Exit) -> Outcome {
  claim describes(result, trip, exit)

  if trip.album.has(exit) {
    :photographed
  } else if trip.stops.has(exit) {
    :stopped
  } else if exit < trip.exit {
    :passed
  } else {
    :unreached
  }
}
