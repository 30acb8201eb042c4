import ../testing/examples { finished_trip }
import ./challenge { challenge_from }
import ./trip { Move, replay }

type FewRoads = Int where 1 <= it <= 4
type Who = ann | bo | cy

// The model lists the player's lead on each road that counts.
fn from_leads(leads: [Int]) -> Record? {
  if leads.is_empty() { return none }
  Record {
    won: leads.count(it => it > 0),
    tied: leads.count(it => it == 0),
    lost: leads.count(it => it < 0),
  }
}

test "the records agree with a plain model" (
  driven: Map<FewRoads, (List<Move>, Bool)>,
  sent: Map<(FewRoads, Who), List<Move>>,
) {
  var book = Logbook(), scores = Map<Int, Int>()
  for number, (moves, drives_on) in driven {
    all = if drives_on { moves + [Move.leave] + List.filled(16, Move.drive_past) } else { moves }
    book.begin(number)
    for move in all { book.record(number, move) }

    trip = replay(deal(number), all)
    if trip.is_over() { scores[number] = trip.score() }
  }

  expect record_against_rival(book)
    == from_leads(scores.map((number, score) => score - rival.drive(deal(number)).score()))

  var challenges = List<Challenge>(), leads = Map<Who, List<Int>>()
  for (number, who), moves in sent {
    trip = finished_trip(number, moves)
    challenges.push(challenge_from(number, who.name, trip) else panic("it's over"))
    if scores.get(number) is some(score) { leads.get_or_insert(who, []).push(score - trip.score()) }
  }

  expect records_against(book, challenges).map(((name, record)) => ("{name}", record))
    == Who.all.filter_map(who => from_leads(leads.get(who) else []).map(it => ("{who.name}", it)))
}
