// The logbook has every move that the player has made on every road. It only ever grows, so neither
// a reload, the Back button nor a second tab gives a way to turn back.
import json { Json }
import ./road { RoadNumber, deal }
import ./trip { Move, Trip, begins_with, more_moves_never_go_back, replay }

// The roads are in the order that they were begun.
pub type Logbook { pub readonly roads: Map<RoadNumber, List<Move>> = Map() }
  claim every method { @grew_from(old self) }

// Every road is still there, and its moves have only been added to.
pub spec fn Logbook.grew_from(self, earlier: Logbook) -> Bool {
  every number, moves in earlier.roads {
    @roads.get(number) is some(now) and begins_with(now, moves)
  }
}

pub Logbook is Json { is_saved = true }

pub fn Logbook.new() -> Logbook { Logbook {} }

// Beginning a road for a second time changes nothing.
pub fn Logbook.begin(edit self, number: RoadNumber) {
  claim @roads.has(number)
  claim every begun, moves in old @roads { @roads.get(begun) == moves }

  // A new road starts with no moves, at the end of the list, and no other road is added.
  claim if (old @roads).has(number) {
    identical(self, old self)
  } else {
    @roads.get(number) == some([]) and @roads.keys() == (old @roads).keys() + [number]
  }

  if not @roads.has(number) { @roads[number] = [] }
}

pub fn Logbook.record(edit self, number: RoadNumber, move: Move) {
  claim every begun, moves in old @roads {
    @roads.get(begun) == if begun == number { moves + [move] } else { moves }
  }

  claim @roads.keys() == (old @roads).keys()

  if edit @roads.get(number) is some(moves) { moves.push(move) }
}

// Gives a road all of these moves, of which any that it has already are the first.
pub fn Logbook.carry_on(edit self, number: RoadNumber, take moves: List<Move>) {
  proved require if @roads.get(number) is some(so_far) { begins_with(moves, so_far) }
  claim every road: RoadNumber {
    @roads.get(road) == if road == number { some(moves) } else { (old @roads).get(road) }
  }

  @roads[number] = moves
}

pub fn Logbook.trip_on(self, number: RoadNumber) -> Trip? {
  claim (result is none) == not @roads.has(number)
  claim if @roads.get(number) is some(moves) { result == replay(deal(number), moves) }

  replay(deal(number), try @roads.get(number))
}

// However a logbook grows, each of its trips is still there, and has only gone on.
pub proof fn growing_never_turns_back(earlier: Logbook, later: Logbook, number: RoadNumber) {
  require later.grew_from(earlier)
  claim if earlier.trip_on(number) is some(before) {
    later.trip_on(number) is some(now) and now.carries_on_from(before)
  }

  if earlier.roads.get(number) is some(moves) and later.roads.get(number) is some(more) {
    more_moves_never_go_back(deal(number), moves, more)
  }
}
