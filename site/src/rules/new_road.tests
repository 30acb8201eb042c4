fn all_begun_except(left: [Int]) -> Logbook {
  var book = Logbook()
  for number in 1..=road_count {
    if not left.has(number) { book.begin(number) }
  }

  book
}

fn scores(number: RoadNumber) -> (Int, Int) {
  (rival.drive(deal(number)).score(), trucker.drive(deal(number)).score())
}

expect scores(2) == (50, 54) and scores(4) == (54, 54)

test "wherever the search starts, a road that can be won comes before those that can't" {
  start = each(1, 2, 3, 9, road_count)
  expect pick_road(all_begun_except([1, 2, 4, 9]), start) == 2
  expect pick_road(all_begun_except([1, 4, 9]), start) is some(1 | 4 | 9)
  expect pick_road(all_begun_except([]), start) is none
}

test "with an empty logbook, the pick is the first road from the start that can be won" {
  expect [1, 2, 66].map(start => pick_road(Logbook(), start) else 0) == [2, 2, 66]
}

test "all but 20,999 of the roads can be won" {
  set_time_limit(2m)
  expect List.filled_by(road_count, i => can_be_won(i + 1)).count(it => not it) == 20_999
}
