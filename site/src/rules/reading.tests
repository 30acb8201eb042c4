import ./road { RoadNumber }
import ./trip { Move }

// Each of these is JSON, but isn't a trip.
const spoiled: List<Text> = [
  `[7,["reverse"]]`, `[7,["pull_in",null]]`, `[7,"pull_in"]`, `[7]`, `[7,[],[]]`, `[0,[]]`,
  `[100000,[]]`, `["7",[]]`, `[7.5,[]]`, `[1e999,[]]`, `[7,["\ud800"]]`, `null`, `7`, `[]`,
  `{"a":1,"a":2}`, "[".repeat(500) + "]".repeat(500),
]

type Entry = whole(RoadNumber, List<Move>) | spoiled(u8)

test "every entry that can be read is kept, in order, whatever is around it" (
  entries: List<Entry>,
) {
  var texts = List<Text>(), kept = Map<RoadNumber, List<Move>>()
  for entry in entries {
    match entry {
      :spoiled(how) => texts.push(spoiled[Int(how) % spoiled.size])
      :whole(number, moves) => if not kept.has(number) {
        texts.push("[{number},{json.encode(moves)}]")
        kept[number] = moves
      }
    }
  }

  text = "\{\"roads\":[{texts.join(",")}]}"
  for found in [read(text, none), read(none, text)] {
    expect found.book.roads == kept and found.book.roads.keys() == kept.keys()
  }
}
