// The player's trips, which are kept in the browser.
import json
import page
import storage
import ./friends
import ./rules/journal { Journal }
import ./rules/logbook { Logbook }
import ./rules/new_road { pick_road }
import ./rules/saved_own_trips { logbook_key, read_logbook }
import ./rules/road { RoadNumber, road_count }
import ./rules/trip { Move }
import ./state/address
import ./state/damage { set_aside }

// Each new logbook gets a random mark, which only clearing the storage takes away. That tells it
// from an old one that was written over. A mark is a key with no text, so two tabs that begin a
// logbook at once keep each other's.
const mark_prefix = "logbook.mark/"

var journal = Journal(read_logbook(stored_text(), inherited_text()))
var known_marks = stored_marks()

// This counts the times that the trip on the screen has lost moves, because another tab's trip took
// its place or the browser's data was deleted.
pub var times_trip_replaced = 0

// What a killed browser lost comes back a moment after the page opens. Until this is true, storage
// may be a minute out of date, and a save may be undone.
pub var has_recovered = false

live other_tabs = storage.watch(logbook_key, on.outside_change: look_again())

pub live book = @journal.book
pub live loss = @journal.saved.loss
pub live has_unsaved_moves = @journal.has_unsaved_moves()
pub live has_driven_every_road = @book.roads.size == road_count

// Stet says nothing when there was nothing to put back, but it reads a file only once it has
// looked. No file has this key. test/links_after_a_kill.mjs fails if that order ever changes.
task recover {
  _ = await Storage.get_file(logbook_key)
  look_again()
  if @has_unsaved_moves { save() }
  @has_recovered = true
}

pub fn look_again() { catch_up(stored_text()) }

pub fn set_out(number: RoadNumber) {
  look_again()
  @journal.begin(number)
  save()
  friends.follow(number)
  address.go_to(number)
}

pub fn set_out_on_new_road() {
  look_again()
  set_out(pick_road(@book, 1 + Random.below(road_count)) else return)
}

pub fn record(number: RoadNumber, move: Move) {
  @journal.record(number, move)
  save()
  friends.follow(number)
}

// The logbook is in the area :unsent, since in any other a browser that's killed can lose a minute
// of moves. Earlier versions of the page kept it in :local.
fn stored_text() -> Text? { Storage.get(:unsent, logbook_key) }

fn inherited_text() -> Text? { Storage.get(:local, logbook_key) }

fn mark_keys() -> List<Text> {
  Storage.keys(:unsent).filter(key => key.starts_with(mark_prefix))
}

// It's empty only if there's no logbook. One that an earlier version began has a blank mark.
fn stored_marks() -> List<Text> {
  if stored_text() is none and inherited_text() is none { return [] }
  marks = mark_keys()
  if marks.is_empty() { [""] } else { marks }
}

fn catch_up(text: Text?) {
  on_screen = address.road_number
  shown = moves_on(on_screen)

  // Whoever clears the browser's storage means the trips to go, even if this tab slept through it.
  marks = stored_marks()
  if @known_marks.any(mark => not marks.has(mark)) {
    @journal = Journal(read_logbook(none, none))
    friends.start_afresh()
  }

  @known_marks = marks
  @journal.catch_up(read_logbook(text, inherited_text()))
  if not moves_on(on_screen).starts_with(shown) { @times_trip_replaced += 1 }
}

fn moves_on(number: RoadNumber?) -> List<Move> {
  @journal.book.roads.get(number else return []) else []
}

// It looks again first, since a tab that was frozen hasn't heard what the others have saved.
fn save() {
  // A text is only replaced by a logbook that has every trip that could be read from it, in full.
  claim before Storage.set_if_unchanged(area, key, replaced, written) {
    area == :unsent
      and key == logbook_key
      and last Storage.get(:local, logbook_key) returned inherited
      and last read_logbook(replaced, inherited) returned found
      and any book: Logbook { json.spells(written, book) and book.grew_from(found.book) }
  }

  claim never uses Storage.set except [Storage.set_if_unchanged, set_aside, mark_new_logbook]

  text = stored_text()
  catch_up(text)
  merged = json.encode(@journal.book)
  if @loss != :nothing and text is some(damaged) and not set_aside(damaged) { return }
  if @known_marks.is_empty() and not mark_new_logbook() { return }
  if Storage.set_if_unchanged(:unsent, logbook_key, text, merged) {
    @journal.mark_saved()
    @known_marks = stored_marks()
  }
}

// Returns false if there's no room for the mark.
fn mark_new_logbook() -> Bool {
  claim before Storage.set(_, key, _) { key.starts_with(mark_prefix) }
  claim never uses Storage.set except [Storage.set]

  for key in mark_keys() { _ = Storage.set(:unsent, key, none) }

  Storage.set(:unsent, "{mark_prefix}{page.uuid()}", "")
}
