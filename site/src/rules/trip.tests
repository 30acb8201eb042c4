import ./outlook { StarRange }
import ./road { RoadNumber, deal }

// Road 66 begins with these attractions:
//   a duck of 2 stars that looks like 3, whose owner, the Colonel, adds 6
//   a pineapple of 5 that looks like 7, which is also the Colonel's
//   a peach of 7 that looks like 7, whose owner, Velma, adds nothing
//   a dinosaur of 9 that looks like 6, which is also Velma's
fn on_road_66(moves: [Move]) -> Trip { replay(deal(66), moves) }

fn repeated(moves: [Move], times: Int) -> List<Move> { List.filled(times, 0).flat_map(_ => moves) }

test "road 66 never changes, since saved trips and links rely on that" {
  road = deal(66)
  expect road.attractions.map(it => it.stars) == [2, 5, 7, 9, 8, 9, 6, 1, 6, 10, 2, 4, 5, 7, 10, 4]
  expect road.habits == [3, 1, 6, 0, 4]
}

test "a photo scores the truth and not the billboard, and only a photo uses film" {
  trip = on_road_66([:pull_in, :leave, :pull_in, :take_photo, :drive_past, :pull_in, :take_photo])
  expect (trip.score(), trip.film, trip.stops_left()) == (14, 4, 5)
  expect trip.album == [1, 3] and trip.stops == [0, 1, 3]
}

test "a photo can't be taken from the highway, or twice at one stop" {
  expect on_road_66([:take_photo]).film == 6
  expect on_road_66([:pull_in, :take_photo, :take_photo]).album == [0]
  expect on_road_66([:pull_in, :pull_in]).stops_left() == 7
}

test "a stop teaches its owner's habit, and driving past teaches nothing" {
  after_passing = on_road_66([:drive_past]).outlook() else panic("the trip has only begun")
  expect after_passing.sighting.boast == 11 and after_passing.habit is none
  expect after_passing.range() == StarRange { low: 5, high: 10 }

  after_stopping = on_road_66([:pull_in, :leave]).outlook() else panic("the trip has only begun")
  expect after_stopping.habit == 6 and after_stopping.stars is none
  expect after_stopping.range() == StarRange { low: 5, high: 5 }
}

test "a billboard caps the range, even if its owner is a stranger" {
  outlook = on_road_66([:drive_past, :drive_past]).outlook() else panic("the trip has only begun")
  expect outlook.range() == StarRange { low: 4, high: 7 }
}

test "a trip ends with the road, the film or the stops" {
  expect not on_road_66(repeated([:drive_past], 15)).is_over()
  expect on_road_66(repeated([:drive_past], 16)).is_over()
  expect not on_road_66(repeated([:pull_in, :take_photo], 5)).is_over()
  expect on_road_66(repeated([:pull_in, :take_photo], 6)).is_over()
  expect not on_road_66(repeated([:pull_in, :leave], 7)).is_over()
  expect on_road_66(repeated([:pull_in, :leave], 8)).is_over()
}

test "the last stop, and the last exit, can still be photographed" {
  expect on_road_66(repeated([:pull_in, :leave], 7) + [:pull_in, :take_photo]).score() == 1
  expect on_road_66(repeated([:drive_past], 15) + [:pull_in, :take_photo]).score() == 4
}
