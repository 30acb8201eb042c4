// How friends' trips are kept in the browser. Each has a key of its own, so neither damage to one
// nor a tab that saves one can touch any other trip.
import json { Json }
import ./challenge { Challenge, Name, challenge_of }
import ./outcome { Outcome }
import ./road { RoadNumber }

pub const key_prefix = "friend/"

data Entry { road: RoadNumber, name: Text, outcomes: List<Outcome> }

Entry is Json { is_saved = true }

pub fn key_of(friend: Challenge) -> Text { "{key_prefix}{friend.road}/{friend.name}" }

pub fn text_of(friend: Challenge) -> Text {
  // What the page has saved reads back as it was.
  claim read_entry(key_of(friend), result) == friend

  json.encode(Entry { road: friend.road, name: friend.name, outcomes: friend.outcomes })
}

// It's none if the entry is damaged.
pub fn read_entry(key: Str, text: Str) -> Challenge? {
  entry = try json.try_decode<Entry>(text)
  friend = try challenge_of(entry.road, try Name.of(entry.name), entry.outcomes)
  if key_of(friend) == key { friend } else { none }
}

// `damaged` has the keys of the entries that can't be read.
pub type SavedFriends {
  pub readonly friends: Map<(RoadNumber, Name), Challenge>,
  pub readonly damaged: List<Text>,
}
  claim every id, friend in @friends { id == (friend.road, friend.name) }

pub fn read_entries(stored: [(Text, Text)]) -> SavedFriends {
  // Whatever else is damaged, each entry that can be read is kept, and each other is counted.
  claim every entry in stored {
    if read_entry(entry.0, entry.1) is some(friend) {
      result.friends.has((friend.road, friend.name))
    } else {
      result.damaged.has(entry.0)
    }
  }

  var friends = Map<(RoadNumber, Name), Challenge>(), damaged = List<Text>()
  for (key, text) in stored {
    if read_entry(key, text) is some(friend) {
      friends[(friend.road, friend.name)] = friend
    } else {
      damaged.push(key)
    }
  }

  SavedFriends { friends, damaged }
}
