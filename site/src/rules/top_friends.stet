// Which of the player's friends did best on a road.
import ./challenge { Name }
import ./friend { friends_on }
import ./logbook { Logbook }
import ./results { Results }
import ./road { RoadNumber, deal }
import ./roster { Roster }

// There's more than one name if they tie.
pub data TopFriends { names: List<Name>, stars: Int }

pub fn top_friends(book: Logbook, roster: Roster, number: RoadNumber) -> TopFriends? {
  // A friend's score tells of the road ahead, so there's none until the player's trip is over.
  claim if result is not none { book.trip_on(number) is some(yours) and yours.is_over() }

  spec moves = book.roads.get(number) else []
  spec album = Results(deal(number), moves, challenges: roster.on_road(number))
  claim if book.roads.has(number) and album.yours.is_over() {
    (result is none) == album.friends.is_empty()
  }

  // They're just the friends whom the album gives these stars, in its order.
  claim if result is some(top) {
    top.names == album.friends.filter(it => it.trip.score() == top.stars).map(it => it.name)
  }

  // Somebody earned those stars, and nobody who did better is passed over.
  claim if result is some(top) {
    not top.names.is_empty() and every friend in album.friends { friend.trip.score() <= top.stars }
  }

  if not (try book.trip_on(number)).is_over() { return none }
  friends = friends_on(deal(number), roster.on_road(number))
  stars = try friends.map(it => it.trip.score()).max()
  TopFriends { names: friends.filter(it => it.trip.score() == stars).map(it => it.name), stars }
}
