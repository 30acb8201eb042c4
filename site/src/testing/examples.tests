// The trips, links and saved text that the tests of both the rules and the page use. Most are on
// road 66:
//
//   exit  attraction  owner (adds)  boast  looks  stars
//    2    duck        Colonel (6)     8      3      2
//    4    pineapple   Colonel        11      7      5
//    7    peach       Velma (0)       7      7      7
//    9    dinosaur    Velma           9      6      9
//   12    chair       Dot (1)         9     10      8
//   14    carhenge    Gus (4)        13     10      9
//   17    flamingo    Dot             7      7      6
//   19    whale       Earl (3)        4      1      1
//   22    doughnut    Earl            9      6      6
//   24    lobster     Colonel        16      8     10
//   27    jackalope   Earl            5      1      2
//   29    saucer      Gus             8      2      4
//   32    rocket      Velma           5      8      5
//   34    teapot      Velma           7      9      7
//   37    twine       Colonel        16     10     10
//   39    cone        Dot             5      1      4
import json
import ../rules/challenge { Challenge, Name, challenge_from }
import ../rules/link { address_of }
import ../rules/road { RoadNumber, deal, exit_count }
import ../rules/saved_friends { key_of, text_of }
import ../rules/trip { Move, Trip, replay }

// A plan has a letter for each exit: "-" drives past, "s" stops without a photo, and "P" takes one.
// On road 66, these three earn 50, 40 and 48 stars.
pub const ann = "s-PPPP---P---P"
pub const bo = "PPPPPP"
pub const hal = "---Ps-P-PP---PP"

// These links have been sent, so they're written out. Ann has 50 stars, and Flo a perfect 53. Bo,
// Cy and Di photographed the first six exits, for 40.
pub const from_ann = "/?road=66&c=dbqsvkmfdstbpmkhgcjtjt"
pub const from_bo = "/?road=66&c=fjpkbddcfjpkbsstgdjv"
pub const from_cy = "/?road=66&c=sqjmmjfcsqjmmnrtgfkn"
pub const from_di = "/?road=66&c=mnntbbndmnntbvjsggjn"
pub const from_flo = "/?road=66&c=mttdvsjnqfqvpdqrgjjrjv"

pub fn moves_of(plan: Str) -> List<Move> {
  var moves = List<Move>()
  for step in plan.chars {
    moves.push(if step == '-' { :drive_past } else { :pull_in })
    if step != '-' {
      moves.push(if step == 'P' { :take_photo } else { :leave })
    }
  }

  moves
}

// The text of a logbook that has each of these plans driven on its road.
pub fn logbook_of(trips: [(Int, Text)]) -> Text {
  entries = trips.map(((number, plan)) => "[{number},{json.encode(moves_of(plan))}]")
  "\{\"roads\":[{entries.join(",")}]}"
}

pub fn challenge_by(name: Str, plan: Str, road: RoadNumber = 66) -> Challenge {
  trip = replay(deal(road), moves_of(plan))
  challenge_from(road, Name.of(name) else panic("it's no name"), trip) else panic("it isn't over")
}

// Whatever the moves, this drives on to the end.
pub fn finished_trip(road: RoadNumber, moves: [Move]) -> Trip {
  replay(deal(road), moves + [Move.leave] + moves_of("-".repeat(exit_count)))
}

pub fn link_from(name: Str, plan: Str, road: RoadNumber = 66) -> Text {
  address_of(challenge_by(name, plan, road: road))
}

pub fn entry_of(challenge: Challenge) -> (Text, Text) { (key_of(challenge), text_of(challenge)) }

// Each of these is JSON, but isn't a trip.
pub const spoiled_entries: List<Text> = [
  `[7,["reverse"]]`, `[7,["pull_in",null]]`, `[7,"pull_in"]`, `[7]`, `[7,[],[]]`, `[0,[]]`,
  `[100000,[]]`, `["7",[]]`, `[7.5,[]]`, `[1e999,[]]`, `[7,["\ud800"]]`, `null`, `7`, `[]`,
  `{"a":1,"a":2}`, "[".repeat(500) + "]".repeat(500),
]
