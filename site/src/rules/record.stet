// How the player has done against each other driver, over all the trips that they've finished.
import ./challenge { Challenge, Name }
import ./logbook { Logbook }
import ./rival
import ./road { RoadNumber, deal }
import ./roster { order_of }

pub data Record { won: Int = 0, tied: Int = 0, lost: Int = 0 }

type Finish = won | tied | lost

fn finish_of(yours: Int, theirs: Int) -> Finish {
  claim (result == :won) == (yours > theirs) and (result == :lost) == (yours < theirs)

  if yours > theirs { :won } else if yours == theirs { :tied } else { :lost }
}

fn Record.add(edit self, finish: Finish) {
  match finish {
    :won => @won += 1
    :tied => @tied += 1
    :lost => @lost += 1
  }
}

fn finish_against_rival(book: Logbook, number: RoadNumber) -> Finish? {
  claim (result is not none) == (book.trip_on(number) is some(trip) and trip.is_over())

  yours = try book.trip_on(number)
  if yours.is_over() { finish_of(yours.score(), rival.drive(deal(number)).score()) } else { none }
}

fn finish_against(book: Logbook, friend: Challenge) -> Finish? {
  claim (result is not none) == (book.trip_on(friend.road) is some(trip) and trip.is_over())

  yours = try book.trip_on(friend.road)
  if yours.is_over() { finish_of(yours.score(), friend.trip().score()) } else { none }
}

// It's none until a trip has been finished.
pub fn record_against_rival(book: Logbook) -> Record? {
  var record = Record {}
  for number in book.roads.keys() { record.add(finish_against_rival(book, number) else continue) }

  if record == Record {} { none } else { record }
}

// These are in order of name, and leave out anyone with nothing counted.
pub fn records_against(book: Logbook, friends: [Challenge]) -> List<(Name, Record)> {
  var records = Map<Name, Record>()
  for friend in friends {
    finish = finish_against(book, friend) else continue
    records.get_or_insert(friend.name, Record {}).add(finish)
  }

  records.map((name, record) => (name, record)).sorted_by(it => order_of(it.0))
}
