// What a driver did at an exit.
import json { Json }
import ./road { Exit, Road, all_exits, exit_count }
import ./trip { Trip }

pub table Outcome | label: Str {
  photographed    | "Photo"
  stopped         | "Stopped"
  passed          | "Passed"
  unreached       | "Trip over"
}

pub Outcome is Json

pub spec fn describes(shown: Outcome, trip: Trip, exit: Exit) -> Bool {
  (shown == :photographed) == trip.album.has(exit)
    and (shown == :stopped) == (trip.stops.has(exit) and not trip.album.has(exit))
    and (shown == :passed) == (exit < trip.exit and not trip.stops.has(exit))
}

pub fn outcome_at(trip: Trip, exit: Exit) -> Outcome {
  claim describes(result, trip, exit)

  if trip.album.has(exit) {
    :photographed
  } else if trip.stops.has(exit) {
    :stopped
  } else if exit < trip.exit {
    :passed
  } else {
    :unreached
  }
}

pub fn outcomes_of(trip: Trip) -> List<Outcome> {
  claim result.size == exit_count
  claim every exit in 0..exit_count { describes(result[exit], trip, exit) }

  all_exits.map(exit => outcome_at(trip, exit))
}

// The trip that comes of doing each of these in turn, as far as the rules allow.
pub fn retrace(road: Road, outcomes: [Outcome]) -> Trip {
  claim result.is_on(road)

  var trip = Trip(road)
  for outcome in outcomes {
    match outcome {
      :passed => _ = trip.make(:drive_past)
      :stopped | :photographed => {
        _ = trip.make(:pull_in)
        _ = trip.make(if outcome == :photographed { :take_photo } else { :leave })
      }
      :unreached => break
    }
  }

  trip
}
