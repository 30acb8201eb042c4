// The player's trips, which are kept in the browser. The address says which one is being shown.
import router
import storage
import ./rules/logbook { Logbook }
import ./rules/road { RoadNumber, road_count }
import ./rules/trip { Move }

// Earlier versions of the page kept the logbook here. It stands in until this one first saves.
live inherited = storage.slot("logbook", Logbook())

// In any other area, a browser that's killed can lose a minute of moves.
live saved = storage.slot("logbook", @inherited.value, area: :unsent, shows_notice: false)

pub live book = @saved.value
pub live has_unsaved_moves = @saved.has_failed
pub live road_asked_for = router.query("road")
pub live road_number = RoadNumber.of(@road_asked_for?.to_int() else 0)

pub fn set_out(number: RoadNumber) {
  @saved.change(it => it.begin(number))
  if @road_number != number { router.push("/?road={number}") }
}

pub fn set_out_on_new_road() {
  var number: RoadNumber = 1 + Random.below(road_count)
  while @book.roads.has(number) { number = 1 + Random.below(road_count) }

  set_out(number)
}

pub fn record(number: RoadNumber, move: Move) {
  moves_seen = @book.roads.get(number)?.size else return
  @saved.change(it => it.record(number, moves_seen, move))
}
