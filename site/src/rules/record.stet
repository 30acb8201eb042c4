// How the player has done against each other driver, over all the trips that they've finished.
import ./challenge { Challenge, Name }
import ./logbook { Logbook }
import ./rival
import ./road { RoadNumber, deal }
import ./roster { order_of }
import ./trip { Trip }

pub data Record { won: Int = 0, tied: Int = 0, lost: Int = 0 }

type Finish = won | tied | lost

fn finish_of(yours: Int, theirs: Int) -> Finish {
  if yours > theirs { :won } else if yours == theirs { :tied } else { :lost }
}

fn Record.add(edit self, finish: Finish) {
  match finish {
    :won => @won += 1
    :tied => @tied += 1
    :lost => @lost += 1
  }
}

// A race counts only once the player's own trip is over.
spec fn finish_on(book: Logbook, number: RoadNumber, theirs: Trip) -> Finish? {
  yours = book.trip_on(number) else return none
  if not yours.is_over() { return none }
  if yours.score() > theirs.score() { return :won }
  if yours.score() < theirs.score() { :lost } else { :tied }
}

fn finish_against_rival(book: Logbook, number: RoadNumber) -> Finish? {
  claim result == finish_on(book, number, rival.drive(deal(number)))

  yours = try book.trip_on(number)
  if yours.is_over() { finish_of(yours.score(), rival.drive(deal(number)).score()) } else { none }
}

fn finish_against(book: Logbook, challenge: Challenge) -> Finish? {
  claim result == finish_on(book, challenge.road, challenge.trip())

  yours = try book.trip_on(challenge.road)
  if yours.is_over() { finish_of(yours.score(), challenge.trip().score()) } else { none }
}

// It's none until a trip has been finished.
pub fn record_against_rival(book: Logbook) -> Record? {
  spec roads = book.roads.keys()
  claim (result else Record {}).won == roads.count(it => finish_against_rival(book, it) == :won)
  claim (result else Record {}).tied == roads.count(it => finish_against_rival(book, it) == :tied)
  claim (result else Record {}).lost == roads.count(it => finish_against_rival(book, it) == :lost)
  claim result != Record {}

  var record = Record {}
  for number in book.roads.keys() { record.add(finish_against_rival(book, number) else continue) }

  if record == Record {} { none } else { record }
}

// These are in order of name, and leave out anyone with nothing counted.
pub fn records_against(book: Logbook, challenges: [Challenge]) -> List<(Name, Record)> {
  claim every line in result {
    line.1 != Record {} and is_record_of(line.0, line.1, book, challenges)
  }

  claim every challenge in challenges {
    if finish_against(book, challenge) is not none {
      any line in result { line.0 == challenge.name }
    }
  }

  var records = Map<Name, Record>()
  for at, challenge in challenges {
    invariant every name: Name {
      is_record_of(name, records.get(name) else Record {}, book, challenges[..at])
    }

    invariant every _, record in records { record != Record {} }
    invariant every earlier in challenges[..at] {
      if finish_against(book, earlier) is not none { records.has(earlier.name) }
    }

    finish = finish_against(book, challenge) else continue
    records.get_or_insert(challenge.name, Record {}).add(finish)
  }

  records.map((name, record) => (name, record)).sorted_by(it => order_of(it.0))
}

spec fn is_record_of(name: Name, record: Record, book: Logbook, challenges: [Challenge]) -> Bool {
  record.won == challenges.count(it => it.name == name and finish_against(book, it) == :won)
    and record.tied == challenges.count(it => it.name == name and finish_against(book, it) == :tied)
    and record.lost == challenges.count(it => it.name == name and finish_against(book, it) == :lost)
}
