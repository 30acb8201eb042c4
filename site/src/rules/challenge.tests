import ../testing/examples { finished_trip, moves_of }
import ./trip { Move, replay }

test "a name has 1 to 12 characters, however many bytes they take, and no space at its ends" {
  character = each("a", "ë", "e\u{308}", "🦞", "🇳🇴")
  expect [0, 1, 12, 13].map(count => Name.of(character.repeat(count)) is not none)
    == [false, true, true, false]
  expect Name.of(" {character}") is none and Name.of("{character}\u{a0}") is none
}

test "every finished trip makes a challenge, which gives that trip back" (
  road: RoadNumber,
  moves: List<Move>,
) {
  trip = finished_trip(road, moves)
  expect challenge_from(road, "Ann", trip)?.trip() == trip
}

test "a trip that isn't over makes none" (moves: List<Move>) {
  trip = replay(deal(66), moves)
  expect (challenge_from(66, "Ann", trip) is none) == not trip.is_over()
}

test "nor does one that's still parked at its last stop" {
  expect challenge_from(66, "Ann", replay(deal(66), moves_of("sssssss") + [Move.pull_in])) is none
}
