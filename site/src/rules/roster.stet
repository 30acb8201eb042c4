// One tab's list of friends' trips, which runs ahead of the saved ones while storage is full.
import extra/text_order
import ./challenge { Challenge, ChallengeId }
import ./saved_friends { SavedFriends }
import ./road { RoadNumber }

// `saved` is what the browser had when this tab last looked.
pub type Roster {
  pub readonly challenges: Map<ChallengeId, Challenge>,
  pub readonly saved: SavedFriends,
}
  // A friend has one trip on a road, and if one has been saved, it's that one.
  claim every id, challenge in @challenges { id == (challenge.road, challenge.name) }
  claim every id, challenge in @saved.challenges { @challenges.get(id) == challenge }

pub fn Roster.new(take saved: SavedFriends) -> Roster {
  claim result.challenges == saved.challenges and result.saved == saved

  Roster { challenges: saved.challenges, saved }
}

// `own` is the challenge that the player would send on that road. Returns whether anyone was added.
pub fn Roster.join(edit self, challenge: Challenge, own: Challenge?) -> Bool {
  spec id = challenge.id()
  claim result == (own != challenge and not (old @challenges).has(id))
  claim if result {
    @challenges.get(id) == challenge and @challenges.size == old @challenges.size + 1
  } else {
    identical(self, old self)
  }

  // The first trip stands.
  claim every known, first in old @challenges { @challenges.get(known) == first }

  if own == challenge or @challenges.has(challenge.id()) { return false }
  @challenges[challenge.id()] = challenge
  true
}

// Whether a different trip stands for this friend.
pub fn Roster.has_other_trip_for(self, later: Challenge) -> Bool {
  claim result == (@challenges.get(later.id()) is some(first) and first.outcomes != later.outcomes)

  @challenges.get(later.id()) is some(first) and first != later
}

// Takes in what the browser has now.
pub fn Roster.catch_up(edit self, take latest: SavedFriends) {
  claim @saved == latest

  // No friend is lost or made up, and only a saved trip takes the place of this tab's.
  claim every id: ChallengeId {
    @challenges.get(id)
      == if latest.challenges.has(id) {
        latest.challenges.get(id)
      } else {
        (old @challenges).get(id)
      }
  }

  var merged = latest.challenges
  for id, challenge in @challenges {
    if not merged.has(id) { merged[id] = challenge }
  }

  self = Roster { challenges: merged, saved: latest }
}

pub fn Roster.unsaved(self) -> List<Challenge> {
  claim every id, challenge in @challenges {
    result.has(challenge) == not @saved.challenges.has(id)
  }

  var found = List<Challenge>()
  for id, challenge in @challenges {
    if not @saved.challenges.has(id) { found.push(challenge) }
  }

  found
}

pub fn Roster.on_road(self, number: RoadNumber) -> List<Challenge> {
  claim is_permutation(result, @challenges.values().filter(challenge => challenge.road == number))

  var found = List<Challenge>()
  for _, challenge in @challenges {
    if challenge.road == number { found.push(challenge) }
  }

  found.sorted_by(challenge => order_of(challenge.name))
}

// Case and accents count only between names that are otherwise the same.
pub fn order_of(name: Str) -> (Text, Text) { (text_order.sort_key(name), name) }
