// Friends' trips as this tab has them, and the entries that they're saved in.
import ../rules/challenge { Challenge }
import ../rules/roster { Roster }
import ../rules/saved_friends { key_of, key_prefix, read_entries, read_entry, text_of }
import ./damage { set_aside }

// These are the entries that the roster was last given, so that a move needn't read them again.
var last_seen = stored_entries()

pub var roster = Roster(read_entries(@last_seen))

// A friend who joins is saved at once, which would clear the news of any damage before it was seen.
var damaged_before_joining = 0

pub live damaged_count = max(@roster.saved.damaged.size, @damaged_before_joining)
pub live has_unsaved_trips = not @roster.unsaved().is_empty()
pub live has_changes_to_write = @has_unsaved_trips or not @roster.saved.damaged.is_empty()

// `own` is the challenge that the player would send on that road. Returns whether anyone was added.
pub fn join(challenge: Challenge, own: Challenge?) -> Bool {
  has_joined = @roster.join(challenge, own)
  if has_joined { @damaged_before_joining = @damaged_count }
  has_joined
}

pub fn clear_news_of_damage() { @damaged_before_joining = 0 }

fn stored_entries() -> List<(Text, Text)> {
  keys = Storage.keys(:unsent).filter(key => key.starts_with(key_prefix))
  keys.filter_map(key => Storage.get(:unsent, key).map(text => (key, text)))
}

// It's none if the stored entries are as this tab last saw them.
pub fn entries_if_changed() -> List<(Text, Text)>? {
  stored = stored_entries()
  if stored == @last_seen { none } else { stored }
}

pub fn catch_up(take entries: List<(Text, Text)>) {
  @roster.catch_up(read_entries(entries))
  @last_seen = entries
}

// Drops whatever the browser no longer has.
pub fn start_afresh() {
  @last_seen = stored_entries()
  @roster = Roster(read_entries(@last_seen))
}

pub fn write_changes() {
  for key in @roster.saved.damaged { remove_if_damaged(key) }

  for challenge in @roster.unsaved() { add_entry(challenge) }
}

fn add_entry(challenge: Challenge) {
  // It fills only this friend's own key, and only while that's empty.
  claim before Storage.set_if_unchanged(area, key, replaced, written) {
    area == :unsent
      and key == key_of(challenge)
      and replaced is none
      and written == text_of(challenge)
  }

  claim before Storage.set_if_unchanged(_, key, _, _) { key.starts_with(key_prefix) }
  claim never uses Storage.set except [Storage.set_if_unchanged]

  _ = Storage.set_if_unchanged(:unsent, key_of(challenge), none, text_of(challenge))
}

fn remove_if_damaged(key: Str) {
  require key.starts_with(key_prefix)

  // An entry is removed only if it can't be read, and a copy of it has been kept.
  claim before remove_entry(removed) {
    removed == key
      and any Storage.get(area, looked_at) returned some(text) {
        area == :unsent
          and looked_at == key
          and read_entry(key, text) is none
          and last set_aside(text) returned true
      }
  }

  claim never uses Storage.set except [set_aside, remove_entry]

  text = Storage.get(:unsent, key) else return
  if read_entry(key, text) is none and set_aside(text) { remove_entry(key) }
}

fn remove_entry(key: Str) { _ = Storage.set(:unsent, key, none) }
