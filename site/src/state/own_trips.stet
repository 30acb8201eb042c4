// The player's own trips as this tab has them, and the logbook that they're saved in.
import json
import ../rules/journal { Journal }
import ../rules/road { RoadNumber, road_count }
import ../rules/saved_own_trips { logbook_key, read_logbook }
import ../rules/trip { Move }

var journal = Journal(read_logbook(stored_text(), inherited_text()))

pub live book = @journal.book
pub live loss = @journal.saved.loss
pub live has_unsaved_moves = @journal.has_unsaved_moves()
pub live has_driven_every_road = @book.roads.size == road_count

// The logbook is in the area :unsent, since in any other a browser that's killed can lose a minute
// of moves.
pub fn stored_text() -> Text? { Storage.get(:unsent, logbook_key) }

// The oldest version of the page kept it in :local.
pub fn inherited_text() -> Text? { Storage.get(:local, logbook_key) }

pub fn moves_on(number: RoadNumber?) -> List<Move> {
  @journal.book.roads.get(number else return []) else []
}

pub fn begin(number: RoadNumber) { @journal.begin(number) }

pub fn record(number: RoadNumber, move: Move) { @journal.record(number, move) }

pub fn catch_up(text: Text?) { @journal.catch_up(read_logbook(text, inherited_text())) }

pub fn start_afresh() { @journal = Journal(read_logbook(none, none)) }

// Returns false if there's no room, or if this is no longer the text that's stored.
pub fn write_over(text: Text?) -> Bool {
  is_written = Storage.set_if_unchanged(:unsent, logbook_key, text, json.encode(@journal.book))
  if is_written { @journal.mark_saved() }
  is_written
}
