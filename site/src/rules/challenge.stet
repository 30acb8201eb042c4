// A challenge is somebody's finished trip. It has no score, since that's worked out from the road.
import unicode
import ./outcome { Outcome, describes, outcomes_of, retrace }
import ./road { RoadNumber, deal, exit_count }
import ./trip { Trip }

pub const longest_name = 12

pub type Name = Text
  where unicode.trim(it) == it and 1 <= unicode.grapheme_count(it) <= longest_name

pub type Challenge {
  pub readonly road: RoadNumber,
  pub readonly name: Name,
  pub readonly outcomes: List<Outcome>,
}
  claim is_finished_trip(@road, @outcomes)

// A road keeps one challenge for each name.
pub type ChallengeId = (RoadNumber, Name)

pub fn Challenge.id(self) -> ChallengeId { (@road, @name) }

fn is_finished_trip(number: RoadNumber, outcomes: [Outcome]) -> Bool {
  trip = retrace(deal(number), outcomes)
  trip.is_over() and outcomes_of(trip) == outcomes
}

// It's none unless these are the outcomes of a finished trip within the rules.
pub fn challenge_of(road: RoadNumber, take name: Name, take outcomes: List<Outcome>) -> Challenge? {
  claim if result is some(made) {
    made.road == road and made.name == name and made.outcomes == outcomes
  }

  if not is_finished_trip(road, outcomes) { return none }
  Challenge { road, name, outcomes }
}

pub fn challenge_from(road: RoadNumber, take name: Name, trip: Trip) -> Challenge? {
  claim if result is some(made) {
    trip.is_over()
      and made.road == road
      and made.name == name
      and made.outcomes == outcomes_of(trip)
  }

  // A car that's parked at its last stop has the same outcomes as one that has left it.
  if trip.is_over() { challenge_of(road, name, outcomes_of(trip)) } else { none }
}

pub fn Challenge.trip(self) -> Trip {
  claim result.is_on(deal(@road)) and result.is_over()
  claim every exit in 0..exit_count { describes(@outcomes[exit], result, exit) }

  retrace(deal(@road), @outcomes)
}
