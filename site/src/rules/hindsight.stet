// What was really at each exit, and what each driver did there.
import ./cards { Kind, Owner }
import ./outcome { Outcome, describes, outcome_at }
import ./results { Results }
import ./rival
import ./road { Exit, all_exits, exit_count, mile_of }
import ./trip { exposures }

pub data Recap {
  mile: Int,
  kind: Kind,
  owner: Owner,
  boast: Int,
  stars: Int,
  yours: Outcome,
  rivals: Outcome,
  truckers: Outcome,
  friends: List<Outcome>,

  // It's none once the rival has run out of film.
  standard: Int?,
}

pub fn recaps(results: Results) -> List<Recap> {
  claim result.size == exit_count
  claim every exit in 0..exit_count { tells_the_truth(result[exit], results, exit) }

  // The standard beside an exit is one that she went by: she left only what fell short of it.
  claim every recap in result {
    if recap.rivals == :stopped { recap.standard is some(wanted) and recap.stars < wanted }
  }

  all_exits.map(exit => {
    sighting = results.road.sighting(exit)
    film = exposures - results.rivals.album.count(photo => photo < exit)
    Recap {
      mile: mile_of(exit),
      kind: sighting.kind,
      owner: sighting.owner,
      boast: sighting.boast,
      stars: results.road.stars(exit),
      yours: outcome_at(results.yours, exit),
      rivals: outcome_at(results.rivals, exit),
      truckers: outcome_at(results.truckers, exit),
      friends: results.friends.map(friend => outcome_at(friend.trip, exit)),
      standard: if film > 0 { rival.standard(exit_count - exit, film) } else { none },
    }
  })
}

spec fn tells_the_truth(recap: Recap, results: Results, exit: Exit) -> Bool {
  truth = results.road.attractions[exit]
  recap.mile == mile_of(exit)
    and recap.kind == truth.kind
    and recap.owner == truth.owner
    and recap.stars == truth.stars
    and recap.boast == truth.stars + results.road.habit(truth.owner)
    and describes(recap.yours, results.yours, exit)
    and describes(recap.rivals, results.rivals, exit)
    and describes(recap.truckers, results.truckers, exit)
    and recap.friends.size == results.friends.size
    and (every place, friend in results.friends {
      describes(recap.friends[place], friend.trip, exit)
    })
    and recap.standard == rival.standard_at(results.rivals, exit)
}
