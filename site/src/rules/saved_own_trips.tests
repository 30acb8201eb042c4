import ../testing/examples { spoiled_entries }
import ./road { RoadNumber, road_count }
import ./trip { Move }

type Entry = whole(RoadNumber, List<Move>) | spoiled(u8)

test "every entry that can be read is kept, in order, whatever is around it" (
  entries: List<Entry>,
) {
  var texts = List<Text>(), kept = Map<RoadNumber, List<Move>>()
  for entry in entries {
    match entry {
      :spoiled(how) => texts.push(spoiled_entries[Int(how) % spoiled_entries.size])
      :whole(number, moves) => if not kept.has(number) {
        texts.push("[{number},{json.encode(moves)}]")
        kept[number] = moves
      }
    }
  }

  text = "\{\"roads\":[{texts.join(",")}]}"
  lost = entries.count(entry => entry is :spoiled(_))
  for found in [read_logbook(text, none), read_logbook(none, text)] {
    expect found.book.roads == kept and found.book.roads.keys() == kept.keys()
    expect found.loss == if lost == 0 { :nothing } else { :trips(lost) }
  }
}

test "a text that isn't a list of entries is unreadable as a whole, and the inherited one stands in" {
  text = each("", "lobster", "[]", "null", `{"roads":7}`, `{"roads":[[66,["dri`)
  expect read_logbook(text, none) == Reading { book: Logbook(), loss: :everything }
  expect read_logbook(none, text) == Reading { book: Logbook(), loss: :everything }
  found = read_logbook(text, `{"roads":[[8,[]]]}`)
  expect found.book.roads.keys() == [8] and found.loss == :everything
}

test "of two entries for one road, the first stands unless the second carries on from it" {
  (first, second, kept) = each(
    (`["drive_past"]`, `[]`, `["drive_past"]`),
    (`[]`, `["drive_past"]`, `["drive_past"]`),
    (`["drive_past"]`, `["pull_in","leave"]`, `["drive_past"]`),
  )
  found = read_logbook("\{\"roads\":[[66,{first}],[66,{second}]]}", none)
  expect json.encode(found.book.roads.get(66) else []) == kept and found.loss == :trips(1)
}

test "one damaged entry costs nothing else in the largest logbook" {
  entries = List.filled_by(road_count, i => "[{i + 1},[\"pull_in\",\"leave\"]]")
  found = read_logbook("\{\"roads\":[null,{entries.join(",")}]}", none)
  expect found.loss == :trips(1) and found.book.roads.size == road_count
  expect found.book.roads.all((_, moves) => moves == [:pull_in, :leave])
}

expect read_logbook(none, none) == Reading { book: Logbook(), loss: :nothing }
