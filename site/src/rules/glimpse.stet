// A glimpse is all that the rear-view mirror shows of another driver.
import ./outcome { Outcome, describes, outcome_at }
import ./road { Exit }
import ./trip { Trip, exposures }

pub data Glimpse {
  // What they did at the exit that you last left. It's none until you've left one.
  latest: Outcome?,
  film: Int,

  // The stars in their photos of attractions where you stopped too, and how many others they have.
  stars: Int,
  unseen: Int,
}

// The ratings come from your own trip, which gives only those that you've seen.
pub fn glimpse_of(theirs: Trip, yours: Trip) -> Glimpse {
  claim (result.latest is none) == (yours.exit == 0)
  claim if result.latest is some(shown) { describes(shown, theirs, Exit(yours.exit - 1)) }
  claim result.film == exposures - theirs.album.count(photo => photo < yours.exit)
  claim result.unseen
    == theirs.album.count(photo => photo < yours.exit and not yours.stops.has(photo))
  claim result.stars == theirs.album.sum(photo => if photo < yours.exit {
    yours.stars_seen(photo) else 0
  } else {
    0
  })

  var seen = Glimpse { latest: none, film: exposures, stars: 0, unseen: 0 }
  for photo in theirs.album {
    if photo >= yours.exit { continue }
    seen.film -= 1
    if yours.stars_seen(photo) is some(stars) { seen.stars += stars } else { seen.unseen += 1 }
  }

  if Exit.of(yours.exit - 1) is some(left) { seen.latest = outcome_at(theirs, left) }
  seen
}
