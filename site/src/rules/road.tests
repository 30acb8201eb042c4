test "no card is dealt more often than the deck holds it" (number: RoadNumber) {
  road = deal(number)
  for dealt in road.attractions {
    expect road.attractions.count(other => other.kind == dealt.kind) == 1
    expect road.attractions.count(other => other.stars == dealt.stars) <= 2
    expect road.attractions.count(other => other.owner == dealt.owner) <= 4
  }

  expect Set.of(road.habits).size == 5
}

test "every kind, rating, habit and haze turns up at the first exit of some road" {
  roads = List.filled_by(300, i => deal(i + 1))
  expect Set.of(roads.map(road => road.attractions[0].kind)).size == 20
  expect Set.of(roads.map(road => road.attractions[0].stars)).size == 10
  expect Set.of(roads.map(road => road.attractions[0].haze)).size == 7
  expect Set.of(roads.map(road => road.habit(:earl))).size == 7
}

expect List.filled_by(16, i => mile_of(i))
  == [2, 4, 7, 9, 12, 14, 17, 19, 22, 24, 27, 29, 32, 34, 37, 39]
