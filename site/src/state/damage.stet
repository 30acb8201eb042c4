// Text that can't be read, whether a logbook or a friend's entry, is copied before it's replaced.
import ../rules/saved_own_trips { logbook_key }

// Keeps a copy beside any earlier ones, or returns false if there's no room for it.
pub fn set_aside(damaged: Str) -> Bool {
  claim before Storage.set(_, key, _) { key != logbook_key }
  claim never uses Storage.set except [Storage.set]

  var key = "{logbook_key}.unread", copies = 1
  while Storage.get(:unsent, key) is some(kept) {
    if kept == damaged { return true }
    copies += 1
    key = "{logbook_key}.unread.{copies}"
  }

  Storage.set(:unsent, key, damaged)
}
