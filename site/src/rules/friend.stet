// A friend is the sender of a challenge, as a driver on the player's road. The mirror, the album
// and the list of trips all show friends in this shape.
import ./challenge { Challenge, Name }
import ./outcome { retrace }
import ./road { Road }
import ./trip { Trip }

pub data Friend { key name: Name, trip: Trip }

pub fn friends_on(road: Road, challenges: [Challenge]) -> List<Friend> {
  challenges.map(sent => Friend { name: sent.name, trip: retrace(road, sent.outcomes) })
}
