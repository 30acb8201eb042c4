// How friends' trips are kept in the browser. Each has a key of its own, so neither damage to one
// nor a tab that saves one can touch any other trip.
import json { Json }
import ./challenge { Challenge, ChallengeId, Name, challenge_of }
import ./outcome { Outcome }
import ./road { RoadNumber }

pub const key_prefix = "friend/"

data Entry { road: RoadNumber, name: Text, outcomes: List<Outcome> }

Entry is Json { is_saved = true }

pub fn key_of(challenge: Challenge) -> Text { "{key_prefix}{challenge.road}/{challenge.name}" }

pub fn text_of(challenge: Challenge) -> Text {
  // What the page has saved reads back as it was.
  claim read_entry(key_of(challenge), result) == challenge

  json.encode(Entry { road: challenge.road, name: challenge.name, outcomes: challenge.outcomes })
}

// It's none if the entry is damaged.
pub fn read_entry(key: Str, text: Str) -> Challenge? {
  entry = try json.try_decode<Entry>(text)
  challenge = try challenge_of(entry.road, try Name.of(entry.name), entry.outcomes)
  if key_of(challenge) == key { challenge } else { none }
}

// `damaged` has the keys of the entries that can't be read.
pub type SavedFriends {
  pub readonly challenges: Map<ChallengeId, Challenge>,
  pub readonly damaged: List<Text>,
}
  claim every id, challenge in @challenges { id == (challenge.road, challenge.name) }

pub fn read_entries(stored: [(Text, Text)]) -> SavedFriends {
  // Whatever else is damaged, each entry that can be read is kept, and each other is counted.
  claim every entry in stored {
    if read_entry(entry.0, entry.1) is some(challenge) {
      result.challenges.has(challenge.id())
    } else {
      result.damaged.has(entry.0)
    }
  }

  var challenges = Map<ChallengeId, Challenge>(), damaged = List<Text>()
  for (key, text) in stored {
    if read_entry(key, text) is some(challenge) {
      challenges[challenge.id()] = challenge
    } else {
      damaged.push(key)
    }
  }

  SavedFriends { challenges, damaged }
}
