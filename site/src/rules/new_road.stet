// Which road the game picks for a new trip.
import ./logbook { Logbook }
import ./rival
import ./road { RoadNumber, deal, road_count }
import ./trucker

// On any other road, Aunt Prudence gets the best album that there is, and can only be tied.
fn can_be_won(number: RoadNumber) -> Bool {
  claim result == (trucker.drive(deal(number)).score() > rival.drive(deal(number)).score())

  road = deal(number)
  trucker.score(road) > rival.drive(road).score()
}

// It goes once round all the roads, from a `start` that the caller draws at random.
pub fn pick_road(book: Logbook, start: RoadNumber) -> RoadNumber? {
  claim (result is none) == every number: RoadNumber { book.roads.has(number) }
  claim if result is some(picked) { not book.roads.has(picked) }

  // While an undriven road can be won, the one that's picked can be.
  claim every number: RoadNumber {
    if not book.roads.has(number) and can_be_won(number) {
      result is some(picked) and can_be_won(picked)
    }
  }

  var unwinnable: RoadNumber? = none
  for step in 0..road_count {
    invariant every number: RoadNumber {
      if steps_to(start, number) < step and not book.roads.has(number) {
        unwinnable is not none and not can_be_won(number)
      }
    }

    number: RoadNumber = if step <= road_count - start {
      start + step
    } else {
      start + step - road_count
    }

    if book.roads.has(number) { continue }
    if can_be_won(number) { return number }
    if unwinnable is none { unwinnable = number }
  }

  unwinnable
}

spec fn steps_to(start: RoadNumber, number: RoadNumber) -> Int {
  if number >= start { number - start } else { number - start + road_count }
}
