import ./road { Exit, RoadNumber, deal }

expect [16, 13, 12, 9, 8, 5, 4, 2, 1].map(left => standard(left, 1)) == [8, 8, 7, 7, 6, 6, 5, 5, 1]
expect [7, 6].map(left => standard(left, 6)) == [6, 1]

// She wastes a stop on the pineapple, misses the dinosaur in the haze, and has run out of film by
// the time that she gets to the twine.
test "her trip on road 66, worked out by hand" {
  trip = drive(deal(66))
  expect trip.stops == [1, 4, 5, 8, 9, 12, 13]
  expect trip.album == [4, 5, 8, 9, 12, 13]
  expect trip.score() == 8 + 9 + 6 + 10 + 5 + 7
}

// At exit 32, a stranger's billboard says 9 and the attraction looks like 5, so it could be worth 3
// to 8. She wants 5. It's really a 3, which only peeking would have told her.
test "on road 181 she's lured off by a dud, with exits to spare" {
  road = deal(181)
  expect (mile_of(12), road.sighting(12).boast, road.sighting(12).looks, road.stars(12))
    == (32, 9, 5, 3)
  expect drive(road).stops == [0, 3, 5, 9, 10, 12, 13]
  expect drive(road).album == [0, 3, 5, 9, 10, 13]
}

test "what lies ahead doesn't change what she does before she gets there" (
  number: RoadNumber,
  other: RoadNumber,
  fork: Exit,
) {
  road = deal(number)
  attractions = road.attractions[..fork] + deal(other).attractions[fork..]
  (first, second) = (drive(road), drive(Road { ..road, attractions }))
  expect first.stops.filter(it => it < fork) == second.stops.filter(it => it < fork)
  expect first.album.filter(it => it < fork) == second.album.filter(it => it < fork)
}

// If an owner's attractions each gain a star, and the owner fibs by one less, then the billboards
// stay the same. A thicker haze hides the rest of the change.
test "she can't tell two roads apart that look the same from the highway" {
  var compared = 0
  for number in 1..=300 {
    road = deal(number)
    owner = road.attractions[0].owner
    var twin = copy road
    can_gain = road.attractions.all(it => it.owner != owner or (it.stars < 10 and it.haze > -3))
    if not can_gain or road.habit(owner) == 0 { continue }
    twin.habits[Int(owner)] -= 1
    for edit attraction in twin.attractions {
      if attraction.owner != owner { continue }
      attraction.stars += 1
      attraction.haze -= 1
    }

    // The two roads look alike until she first stops at one of that owner's attractions.
    stops = drive(road).stops
    met_at = stops.first_where(stop => road.attractions[stop].owner == owner) else 15
    expect drive(twin).stops.filter(it => it <= met_at) == stops.filter(it => it <= met_at)
    compared += 1
  }

  expect compared > 50
}

// This driver stops wherever the billboard says 10 or more, and photographs whatever is there.
fn gullible_score(road: Road) -> Int {
  var trip = Trip(road)
  while trip.outlook() is some(outlook) {
    is_tempted = outlook.sighting.boast >= 10 or outlook.exits_left <= outlook.film
    _ = trip.make(
      if trip.is_parked { :take_photo } else if is_tempted { :pull_in } else { :drive_past }
    )
  }

  trip.score()
}

test "she averages over a star more than a driver who believes the billboards" {
  roads = List.filled_by(300, i => deal(i + 1))
  expect roads.sum(road => drive(road).score()) > roads.sum(gullible_score) + 300
}
