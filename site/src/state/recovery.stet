// What a killed browser lost comes back a moment after the page opens.
import ../rules/saved_own_trips { logbook_key }
import ./own_trips
import ./saving

// Until this is true, storage may be a minute out of date, and a save may be undone.
pub var is_over = false

// Stet says nothing when there was nothing to put back, but it reads a file only once it has
// looked. No file has this key. test/links_after_a_kill.mjs fails if that order ever changes.
task recover {
  _ = await Storage.get_file(logbook_key)
  saving.catch_up_on_own_trips()
  if own_trips.has_unsaved_moves { saving.save_own_trips() }
  @is_over = true
}
