// The logbook has every move that the player has made on every road. It only ever grows, so neither
// a reload, the Back button nor a second tab gives a way to turn back.
import json { Json }
import ./road { RoadNumber, deal }
import ./trip { Move, Trip, replay }

// The roads are in the order that they were begun.
pub type Logbook { pub readonly roads: Map<RoadNumber, List<Move>> = Map() }

pub Logbook is Json

pub fn Logbook.new() -> Logbook { Logbook {} }

// Beginning a road for a second time changes nothing.
pub fn Logbook.begin(edit self, number: RoadNumber) {
  claim @roads.has(number)
  claim every begun, moves in old @roads { @roads.get(begun) == moves }

  if not @roads.has(number) { @roads[number] = [] }
}

// `moves_seen` is how many moves had been made when the player chose this one. If another tab has
// made more since, then the choice was about an exit that's gone, and it's dropped.
pub fn Logbook.record(edit self, number: RoadNumber, moves_seen: Int, move: Move) {
  claim every begun, moves in old @roads {
    @roads.get(begun)
      == if begun == number and moves.size == moves_seen { moves + [move] } else { moves }
  }

  if edit @roads.get(number) is some(moves) and moves.size == moves_seen { moves.push(move) }
}

pub fn Logbook.trip_on(self, number: RoadNumber) -> Trip? {
  replay(deal(number), try @roads.get(number))
}

test "a move that was chosen at an earlier exit is dropped" {
  var book = Logbook()
  book.begin(66)
  book.record(66, 0, :drive_past)
  book.record(66, 0, :pull_in)
  book.begin(66)
  book.record(67, 0, :pull_in)
  expect json.encode(book) == `{"roads":[[66,["drive_past"]]]}`
}
