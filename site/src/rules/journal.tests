import json

test "a move that was chosen at an earlier exit is dropped" {
  var first = Journal(intact(Logbook()))
  first.begin(66)
  var second = Journal(intact(first.book))
  first.record(66, :drive_past)
  second.record(66, :pull_in)
  second.catch_up(intact(first.book))
  second.begin(66)
  second.record(67, :pull_in)
  expect json.encode(second.book) == `{"roads":[[66,["drive_past"]]]}`
}

type Tab = Int where 0 <= it <= 2
type Road = Int where 1 <= it <= 3
type Step = begin(Tab, Road) | move(Tab, Road, Move) | hear(Tab) | fill | make_room

// The model has only the moves that each tab has yet to save, on each road. A save on that road by
// any other tab wipes them out.
test "three tabs that share full storage save just the moves that nobody got ahead of" (
  steps: List<Step>,
) {
  var stored = Logbook(), is_full = false, tabs = List.filled(3, Journal(intact(Logbook())))
  var expected = Map<Int, List<Move>>()
  var waiting = List.filled(3, Map<Int, List<Move>>()), is_behind = Set<(Int, Int)>()
  for step in steps {
    if step is :fill | :make_room { is_full = step == :fill }
    (:begin(tab, _) | :move(tab, _, _) | :hear(tab)) = step else continue
    if step is :begin(_, road) | :move(_, road, _) {
      tabs[tab].begin(road)
      _ = waiting[tab].get_or_insert(road, [])
    }

    if step is :move(_, road, move) {
      tabs[tab].record(road, move)
      waiting[tab].get_or_insert(road, []).push(move)
    }

    tabs[tab].catch_up(intact(stored))
    waiting[tab].retain((road, _) => not is_behind.has((tab, road)))
    is_behind.retain(it => it.0 != tab)
    if not is_full and step is not :hear(_) {
      stored = tabs[tab].book
      tabs[tab].mark_saved()
      for road, moves in replace(edit waiting[tab], Map()) {
        expected.get_or_insert(road, []).extend(moves)
        for other in 0..3 {
          if other != tab and not moves.is_empty() { _ = is_behind.add((other, road)) }
        }
      }
    }

    expect stored.roads.size == expected.size
    expect stored.roads.all((road, moves) => expected.get(road) == moves)
    expect tabs[tab].has_unsaved_moves()
      == waiting[tab].any((road, moves) => not moves.is_empty() or not expected.has(road))
  }
}
