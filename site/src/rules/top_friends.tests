import ../testing/examples { finished_trip }
import ./challenge { challenge_from }
import ./saved_friends { read_entries }
import ./trip { Move }

type FewRoads = Int where 1 <= it <= 2
type Who = ann | bo | cy | dee

// Each friend drives one of two ways, so that ties are common.
test "the top friends agree with a plain model" (
  one_way: List<Move>,
  other_way: List<Move>,
  sent: Map<(FewRoads, Who), Bool>,
) {
  var roster = Roster(read_entries([])), scores = Map<Who, Int>()
  for (number, who), goes_one_way in sent {
    trip = finished_trip(number, if goes_one_way { one_way } else { other_way })
    expect roster.join(challenge_from(number, who.name, trip) else panic("it's over"), none)
    if number == 1 { scores[who] = trip.score() }
  }

  var best = TopFriends { names: [], stars: 0 }
  for who in Who.all {
    stars = scores.get(who) else continue
    if stars > best.stars { best = TopFriends { names: [], stars } }
    if stars == best.stars { best.names.push(who.name) }
  }

  var book = Logbook()
  expect top_friends(book, roster, 1) is none
  book.begin(1)
  for _ in 0..16 {
    expect top_friends(book, roster, 1) is none
    book.record(1, :drive_past)
  }

  expect top_friends(book, roster, 1) == if scores.is_empty() { none } else { some(best) }
}
