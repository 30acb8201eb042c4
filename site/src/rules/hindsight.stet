// What was really at each exit, and what each driver did there.
import ./cards { Kind, Owner }
import ./results { Results }
import ./rival
import ./road { Exit, all_exits, exit_count, mile_of }
import ./trip { Trip, exposures }

pub table Outcome | label: Str {
  photographed    | "Photo"
  stopped         | "Stopped"
  passed          | "Passed"
}

pub data Recap {
  mile: Int,
  kind: Kind,
  owner: Owner,
  boast: Int,
  stars: Int,
  yours: Outcome,
  rivals: Outcome,
  truckers: Outcome,

  // It's none once the rival has run out of film.
  standard: Int?,
}

pub fn recaps(results: Results) -> List<Recap> {
  all_exits.map(exit => {
    sighting = results.road.sighting(exit)
    film = exposures - results.rivals.album.count(photo => photo < exit)
    Recap {
      mile: mile_of(exit),
      kind: sighting.kind,
      owner: sighting.owner,
      boast: sighting.boast,
      stars: results.road.stars(exit),
      yours: outcome(results.yours, exit),
      rivals: outcome(results.rivals, exit),
      truckers: outcome(results.truckers, exit),
      standard: if film > 0 { rival.standard(exit_count - exit, film) } else { none },
    }
  })
}

fn outcome(trip: Trip, exit: Exit) -> Outcome {
  if trip.album.has(exit) {
    :photographed
  } else if trip.stops.has(exit) {
    :stopped
  } else {
    :passed
  }
}
