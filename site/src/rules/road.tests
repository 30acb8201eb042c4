test "on no road is a card dealt more often than the deck holds it" {
  for number in 1..=road_count {
    road = deal(number)
    for dealt in road.attractions {
      expect road.attractions.count(other => other.kind == dealt.kind) == 1
      expect road.attractions.count(other => other.stars == dealt.stars) <= 2
      expect road.attractions.count(other => other.owner == dealt.owner) <= 4
    }

    expect Set.of(road.habits).size == 5
  }
}

// If this fails, then saved trips and shared links would open on roads that they weren't made on.
test "every road is dealt as it always has been" {
  var checksum = 0
  for number in 1..=road_count {
    road = deal(number)
    cards = road.attractions.flat_map(it => [Int(it.kind), Int(it.owner), it.stars, it.haze + 3])
    for card in cards { checksum = (checksum * 31 + card) % 1_000_000_007 }
    for habit in road.habits { checksum = (checksum * 31 + habit) % 1_000_000_007 }
  }

  expect (road_count, checksum) == (99_999, 26_472_088)
}

// The checksum knows a card only by its place in its table.
expect Kind.all.map(it => it.name).join(" ")
  == "lobster teapot dinosaur twine doughnut saucer jackalope duck pineapple boot whale hot_dog "
    + "rocket cone robot gnome chair flamingo peach carhenge"

expect Owner.all == [:earl, :dot, :colonel, :velma, :gus]

test "every kind, rating, habit and haze turns up at the first exit of some road" {
  roads = List.filled_by(300, i => deal(i + 1))
  expect Set.of(roads.map(road => road.attractions[0].kind)).size == 20
  expect Set.of(roads.map(road => road.attractions[0].stars)).size == 10
  expect Set.of(roads.map(road => road.attractions[0].haze)).size == 7
  expect Set.of(roads.map(road => road.habit(:earl))).size == 7
}

expect List.filled_by(16, i => mile_of(i))
  == [2, 4, 7, 9, 12, 14, 17, 19, 22, 24, 27, 29, 32, 34, 37, 39]
