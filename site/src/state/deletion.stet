// The two signs that the player has deleted the browser's data. A tab has to tell that from damage,
// since it puts back what was damaged, and must never put back what was deleted.
import page
import ./own_trips

// Each new logbook gets a random mark, which only deletion takes away. A mark is a key with no
// text, so two tabs that begin a logbook at once keep each other's.
const mark_prefix = "logbook.mark/"

// A logbook is unmarked if it was begun before the page made marks.
type Marking = no_logbook | unmarked | marked(keys: List<Text>)

var known = stored_marking()

// Whether the logbook that this tab knew has gone since this was last asked. It holds even if the
// tab slept through the deletion, and another has begun a new logbook.
pub fn notice() -> Bool {
  now = stored_marking()
  is_deleted = has_gone(@known, now)
  @known = now
  is_deleted
}

// Storage may be cleared a key at a time, beginning with the logbook. So if friends' entries change
// while the player has no trips, that's taken as the rest of a deletion.
pub fn may_be_under_way() -> Bool { own_trips.book.roads.is_empty() }

fn has_gone(earlier: Marking, now: Marking) -> Bool {
  match earlier {
    :no_logbook => false
    :unmarked => now != :unmarked
    :marked(keys) => not (now is :marked(kept) and keys.all(key => kept.has(key)))
  }
}

// It's called before the logbook is written. Returns false if there's no room for the mark.
pub fn mark_if_new() -> Bool {
  claim before Storage.set(_, key, _) { key.starts_with(mark_prefix) }
  claim never uses Storage.set except [Storage.set]

  if @known != :no_logbook { return true }
  for key in mark_keys() { _ = Storage.set(:unsent, key, none) }

  Storage.set(:unsent, "{mark_prefix}{page.uuid()}", "")
}

// It's called once the logbook has been written, since marks count only beside a logbook.
pub fn remember_marks() { @known = stored_marking() }

fn stored_marking() -> Marking {
  if own_trips.stored_text() is none and own_trips.inherited_text() is none { return :no_logbook }
  keys = mark_keys()
  if keys.is_empty() { :unmarked } else { :marked(keys) }
}

fn mark_keys() -> List<Text> {
  Storage.keys(:unsent).filter(key => key.starts_with(mark_prefix))
}
