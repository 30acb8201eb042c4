// Keeps this tab in step with the browser's storage, which other tabs write to as well. Each save
// catches up first, since a tab that was frozen hasn't heard what the others have saved.
import json
import storage
import ../rules/logbook { Logbook }
import ../rules/saved_friends { key_prefix }
import ../rules/saved_own_trips { logbook_key, read_logbook }
import ./address
import ./damage { set_aside }
import ./deletion
import ./friends_trips
import ./own_trips

// This counts the times that the trip on the screen has lost moves, because another tab's trip took
// its place or the browser's data was deleted.
pub var times_trip_replaced = 0

live logbook_watch = storage.watch(logbook_key, on.outside_change: catch_up_on_own_trips())
live friends_watch = storage.watch(key_prefix, on.outside_change: catch_up_on_friends())

pub fn catch_up_on_own_trips() { catch_up_with(own_trips.stored_text()) }

fn catch_up_with(text: Text?) {
  on_screen = address.road_number
  shown = own_trips.moves_on(on_screen)
  if deletion.notice() {
    own_trips.start_afresh()
    friends_trips.start_afresh()
  }

  own_trips.catch_up(text)
  if not own_trips.moves_on(on_screen).starts_with(shown) { @times_trip_replaced += 1 }
}

pub fn save_own_trips() {
  // A text is only replaced by a logbook that has every trip that could be read from it, in full.
  claim before Storage.set_if_unchanged(area, key, replaced, written) {
    area == :unsent
      and key == logbook_key
      and last Storage.get(:local, logbook_key) returned inherited
      and last read_logbook(replaced, inherited) returned found
      and any book: Logbook { json.spells(written, book) and book.grew_from(found.book) }
  }

  claim never uses Storage.set except [Storage.set_if_unchanged, set_aside, deletion.mark_if_new]

  text = own_trips.stored_text()
  catch_up_with(text)
  if own_trips.loss != :nothing and text is some(damaged) and not set_aside(damaged) { return }
  if deletion.mark_if_new() and own_trips.write_over(text) { deletion.remember_marks() }
}

pub fn catch_up_on_friends() {
  entries = friends_trips.entries_if_changed() else return
  if deletion.may_be_under_way() {
    friends_trips.start_afresh()
  } else {
    friends_trips.catch_up(entries)
  }
}

pub fn save_friends() {
  catch_up_on_friends()
  if not friends_trips.has_changes_to_write { return }
  friends_trips.write_changes()
  catch_up_on_friends()
}
