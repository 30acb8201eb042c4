// A glimpse is all that the rear-view mirror shows of another driver.
import ./outcome { Outcome, describes, outcome_at }
import ./rival
import ./road { Exit, Road, Stars, all_exits }
import ./trip { Trip, exposures }

pub data Glimpse {
  // What they did at the exit that you last left. It's none until you've left one.
  latest: Outcome?,
  film: Int,

  // The stars in their photos of attractions where you stopped too, and how many others they have.
  stars: Int,
  unseen: Int,
}

// The ratings come from your own trip, which gives only those that you've seen.
pub fn glimpse_of(theirs: Trip, yours: Trip) -> Glimpse {
  claim (result.latest is none) == (yours.exit == 0)
  claim if result.latest is some(shown) { describes(shown, theirs, Exit(yours.exit - 1)) }

  spec left = all_exits[..yours.exit]
  claim result.film == exposures - left.count(exit => theirs.album.has(exit))
  claim result.unseen == left.count(exit => theirs.album.has(exit) and not yours.stops.has(exit))
  claim result.stars
    == left.sum(exit => if theirs.album.has(exit) { yours.stars_seen(exit) else 0 } else { 0 })

  behind = exits_behind(theirs, yours)
  Glimpse {
    latest: behind.last()?.outcome,
    film: exposures - behind.count(it => it.outcome == :photographed),
    stars: behind.sum(it => if it.outcome == :photographed { it.stars else 0 } else { 0 }),
    unseen: behind.count(it => it.outcome == :photographed and it.stars is none),
  }
}

// What they did at an exit, and its rating if you stopped there.
data ExitBehind { outcome: Outcome, stars: Stars? }

fn exits_behind(theirs: Trip, yours: Trip) -> List<ExitBehind> {
  all_exits[..yours.exit].map(exit => {
    ExitBehind { outcome: outcome_at(theirs, exit), stars: yours.stars_seen(exit) }
  })
}

// The mirror gives nothing away. Two games may differ in all that anyone does from your exit on,
// and in the worth of everything but the attractions that you've stopped at and left, and still the
// glimpse is the same.
pub proof fn mirror_keeps_secrets(theirs_a: Trip, theirs_b: Trip, yours_a: Trip, yours_b: Trip) {
  require yours_a.exit == yours_b.exit
  require every exit: Exit {
    if exit < yours_a.exit {
      outcome_at(theirs_a, exit) == outcome_at(theirs_b, exit)
        and yours_a.stars_seen(exit) == yours_b.stars_seen(exit)
    }
  }

  claim glimpse_of(theirs_a, yours_a) == glimpse_of(theirs_b, yours_b)

  prove exits_behind(theirs_a, yours_a) == exits_behind(theirs_b, yours_b)
}

// Aunt Prudence's trip is worked out from the whole road, but nothing at your exit or beyond it
// changes how she looks in the mirror.
pub proof fn rival_tells_nothing_ahead(a: Road, b: Road, yours_a: Trip, yours_b: Trip) {
  require yours_a.is_on(a) and yours_b.is_on(b)
  require yours_a.exit == yours_b.exit and yours_a.stops == yours_b.stops
  require every exit: Exit {
    if exit < yours_a.exit {
      a.sighting(exit) == b.sighting(exit) and a.stars(exit) == b.stars(exit)
    }
  }

  claim glimpse_of(rival.drive(a), yours_a) == glimpse_of(rival.drive(b), yours_b)

  prove every exit: Exit {
    if exit < yours_a.exit {
      outcome_at(rival.drive(a), exit) == outcome_at(rival.drive(b), exit)
    }
  } by {
    if exit < yours_a.exit { rival.never_peeks(a, b, exit) }
  }

  mirror_keeps_secrets(rival.drive(a), rival.drive(b), yours_a, yours_b)
}
