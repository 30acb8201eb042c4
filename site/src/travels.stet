// The player's trips, which are kept in the browser. The address says which one is being shown.
import json
import router
import storage
import ./friends
import ./rules/journal { Journal }
import ./rules/logbook { Logbook }
import ./rules/new_road { pick_road }
import ./rules/reading { read }
import ./rules/road { RoadNumber, road_count }
import ./rules/trip { Move }

// The logbook is in the area :unsent, since in any other a browser that's killed can lose a minute
// of moves. Earlier versions of the page kept it in :local.
const logbook_key = "logbook"

var journal = Journal(read(stored_text(), inherited_text()))

// This counts the times that another tab's trip has taken the place of the one on the screen.
pub var times_overruled = 0

live other_tabs = storage.watch(logbook_key, on.outside_change: catch_up(stored_text()))

pub live book = @journal.book
pub live loss = @journal.saved.loss
pub live has_unsaved_moves = @journal.has_unsaved_moves()
pub live has_driven_every_road = @book.roads.size == road_count
pub live road_asked_for = router.query("road")
pub live road_number = RoadNumber.of(@road_asked_for?.to_int() else 0)

pub fn set_out(number: RoadNumber) {
  @journal.begin(number)
  save()
  friends.follow(number)
  if @road_number != number { router.push("/?road={number}") }
}

pub fn set_out_on_new_road() {
  catch_up(stored_text())
  set_out(pick_road(@book, 1 + Random.below(road_count)) else return)
}

pub fn record(number: RoadNumber, move: Move) {
  @journal.record(number, move)
  save()
  friends.follow(number)
}

fn stored_text() -> Text? { Storage.get(:unsent, logbook_key) }

fn inherited_text() -> Text? { Storage.get(:local, logbook_key) }

fn catch_up(text: Text?) {
  inherited = inherited_text()

  // Whoever clears the browser's storage means the trips to go.
  if text is none and inherited is none and not @journal.saved.book.roads.is_empty() {
    @journal = Journal(read(none, none))
    friends.start_afresh()
  }

  on_screen = @road_number
  shown = moves_on(on_screen)
  @journal.catch_up(read(text, inherited))
  if not moves_on(on_screen).starts_with(shown) { @times_overruled += 1 }
}

fn moves_on(number: RoadNumber?) -> List<Move> {
  @journal.book.roads.get(number else return []) else []
}

// It looks again first, since a tab that was frozen hasn't heard what the others have saved.
fn save() {
  // A text is only replaced by a logbook that has every trip that could be read from it, in full.
  claim before Storage.set_if_unchanged(area, key, replaced, written) {
    area == :unsent
      and key == logbook_key
      and last Storage.get(:local, logbook_key) returned inherited
      and last read(replaced, inherited) returned found
      and any book: Logbook { json.spells(written, book) and book.grew_from(found.book) }
  }

  claim never uses Storage.set except [Storage.set_if_unchanged, set_aside]

  text = stored_text()
  catch_up(text)
  merged = json.encode(@journal.book)
  if @loss != :nothing and text is some(damaged) and not set_aside(damaged) { return }
  if Storage.set_if_unchanged(:unsent, logbook_key, text, merged) { @journal.mark_saved() }
}

// Keeps a copy beside any earlier ones, or returns false if there's no room for it.
pub fn set_aside(damaged: Str) -> Bool {
  claim before Storage.set(_, key, _) { key != logbook_key }
  claim never uses Storage.set except [Storage.set]

  var key = "{logbook_key}.unread", copies = 1
  while Storage.get(:unsent, key) is some(kept) {
    if kept == damaged { return true }
    copies += 1
    key = "{logbook_key}.unread.{copies}"
  }

  Storage.set(:unsent, key, damaged)
}
