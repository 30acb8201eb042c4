// One tab's list of friends' trips, which runs ahead of the saved ones while storage is full.
import extra/text_order
import ./challenge { Challenge, Name }
import ./saved_friends { SavedFriends }
import ./road { RoadNumber }

// `saved` is what the browser had when this tab last looked.
pub type Roster {
  pub readonly friends: Map<(RoadNumber, Name), Challenge>,
  pub readonly saved: SavedFriends,
}
  // A friend has one trip on a road, and if one has been saved, it's that one.
  claim every id, friend in @friends { id == (friend.road, friend.name) }
  claim every id, friend in @saved.friends { @friends.get(id) == friend }

pub fn Roster.new(take saved: SavedFriends) -> Roster {
  claim result.friends == saved.friends and result.saved == saved

  Roster { friends: saved.friends, saved }
}

// `own` is the challenge that the player would send on that road. Returns whether anyone was added.
pub fn Roster.join(edit self, friend: Challenge, own: Challenge?) -> Bool {
  spec id = (friend.road, friend.name)
  claim result == (own != friend and not (old @friends).has(id))
  claim if result {
    @friends.get(id) == friend and @friends.size == old @friends.size + 1
  } else {
    identical(self, old self)
  }

  // The first trip stands.
  claim every known, first in old @friends { @friends.get(known) == first }

  if own == friend or @friends.has((friend.road, friend.name)) { return false }
  @friends[(friend.road, friend.name)] = friend
  true
}

// Whether a different trip stands for this friend.
pub fn Roster.has_other_trip_for(self, later: Challenge) -> Bool {
  claim result
    == (@friends.get((later.road, later.name)) is some(first) and first.outcomes != later.outcomes)

  @friends.get((later.road, later.name)) is some(first) and first != later
}

// Takes in what the browser has now.
pub fn Roster.catch_up(edit self, take latest: SavedFriends) {
  claim @saved == latest

  // No friend is lost or made up, and only a saved trip takes the place of this tab's.
  claim every id: (RoadNumber, Name) {
    @friends.get(id)
      == if latest.friends.has(id) { latest.friends.get(id) } else { (old @friends).get(id) }
  }

  var merged = latest.friends
  for id, friend in @friends {
    if not merged.has(id) { merged[id] = friend }
  }

  self = Roster { friends: merged, saved: latest }
}

pub fn Roster.unsaved(self) -> List<Challenge> {
  claim every id, friend in @friends { result.has(friend) == not @saved.friends.has(id) }

  var found = List<Challenge>()
  for id, friend in @friends {
    if not @saved.friends.has(id) { found.push(friend) }
  }

  found
}

pub fn Roster.on_road(self, number: RoadNumber) -> List<Challenge> {
  claim is_permutation(result, @friends.values().filter(friend => friend.road == number))

  var found = List<Challenge>()
  for _, friend in @friends {
    if friend.road == number { found.push(friend) }
  }

  found.sorted_by(friend => order_of(friend.name))
}

// Case and accents count only between names that are otherwise the same.
pub fn order_of(name: Str) -> (Text, Text) { (text_order.sort_key(name), name) }
