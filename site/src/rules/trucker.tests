import ./road { RoadNumber, deal }

test "he photographs the six best attractions" (number: RoadNumber) {
  road = deal(number)
  best_first = road.attractions.map(it => it.stars).sorted().reversed()
  expect drive(road).album.map(photo => road.stars(photo)).sorted().reversed() == best_first[..6]
}

test "on road 66 he takes the earlier of two sevens" {
  trip = drive(deal(66))
  expect trip.album == [2, 3, 4, 5, 9, 14]
  expect trip.score() == 7 + 9 + 8 + 9 + 10 + 10
}
