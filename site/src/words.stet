// The sentences that the page builds from a trip.
import unicode
import ./rules/challenge { Name, longest_name }
import ./rules/friend { Friend }
import ./rules/glimpse { Glimpse }
import ./rules/outcome { Outcome }
import ./rules/outlook { Outlook, StarRange }
import ./rules/saved_own_trips { Loss }
import ./rules/record { Record }
import ./rules/results { Results }
import ./rules/road { Exit, Road, Stars, all_exits, mile_of, thickest_haze, worst_habit }
import ./rules/trip { Trip }

pub fn stars_text(stars: Int) -> Text { stars.with_noun("star", "stars") }

pub fn photos_text(photos: Int) -> Text { photos.with_noun("photo", "photos") }

pub table review(stars: Stars) -> Str {
  1  => "Even the vulture looks let down."
  2  => "It was probably nice once."
  3  => "Smaller than you'd pictured."
  4  => "Well, it's certainly there."
  5  => "Perfectly respectable."
  6  => "Somebody loves this thing."
  7  => "Now that's worth the detour."
  8  => "The dog has stopped barking to look."
  9  => "You take off your hat."
  10 => "The eighth wonder of the world."
}

pub fn habit_text(habit: Int) -> Text {
  if habit == 0 { "never fibs" } else { "adds {habit}" }
}

pub fn billboard_clue(outlook: Outlook) -> Text {
  boast = "{outlook.sighting.owner.title} says {outlook.sighting.boast}"
  habit = outlook.habit else return "{boast}, and may add up to {worst_habit}"
  if habit == 0 { "{boast}, and never fibs" } else { "{boast}, and always adds {habit}" }
}

pub fn haze_clue(outlook: Outlook) -> Text {
  "It looks like {outlook.sighting.looks}, give or take {thickest_haze}"
}

pub fn range_text(range: StarRange) -> Text {
  if range.low == range.high { return "So it must be {stars_text(range.low)}" }
  "So it's {range.low} to {range.high} stars"
}

pub fn exits_to_come(outlook: Outlook) -> Text {
  if outlook.exits_left == 1 { return "Last exit!" }
  (outlook.exits_left - 1).with_noun("more exit", "more exits")
}

// It's given when the wrong choice here would send an exposure home unused.
pub fn warning(outlook: Outlook) -> Text? {
  if outlook.stars is not none {
    later_chances = min(outlook.exits_left - 1, outlook.stops_left)
    return if later_chances < outlook.film {
      "You have more film than chances left. Use it!"
    } else {
      none
    }
  }

  if outlook.exits_left <= min(outlook.film, outlook.stops_left) {
    return "No exits to spare: each one you skip wastes an exposure."
  }

  if outlook.stops_left <= outlook.film {
    return "No gas to spare: every stop needs to be a photo."
  }

  none
}

// What has just become of the attraction that the car is leaving behind.
pub fn farewell(road: Road, trip: Trip) -> Text {
  exit = Exit.of(trip.exit - 1) else return "Six exposures, and forty miles to fill them."
  title = road.sighting(exit).kind.title
  if trip.album.has(exit) { return "Click! The {title} goes in the album." }
  if trip.stops.has(exit) { return "You leave the {title} to the next tourist." }
  "The {title} slips by, for good."
}

pub fn why_it_ended(trip: Trip) -> Str {
  if trip.film == 0 { return "That was the last of the film." }
  if trip.stops_left() == 0 { return "That was the last stop that you had gas for." }
  "That was the last exit."
}

// This follows a driver's name, and says what they did at the exit that the player last left.
pub table deed(outcome: Outcome?) -> Str {
  none                => " is setting out"
  some(:photographed) => " took a photo"
  some(:stopped)      => " stopped"
  some(:passed)       => " drove past"
  some(:unreached)    => "'s trip is over"
}

pub fn stars_so_far(seen: Glimpse) -> Text {
  if seen.unseen == 0 { return stars_text(seen.stars) }
  "{stars_text(seen.stars)} + {seen.unseen} unseen"
}

pub fn headline(results: Results) -> Text {
  match results.standing() {
    :perfect => "A perfect album!"
    :ahead(lead) => "You beat Aunt Prudence by {stars_text(lead)}!"
    :level => "A dead heat with Aunt Prudence"
    :behind(gap) => "Aunt Prudence wins by {stars_text(gap)}"
  }
}

// A name as it's shown, with a space for each run of line breaks, and nothing that could turn the
// words after it around.
pub fn name_text(name: Str) -> Text {
  plain = unicode.split_where(name, sets_direction).join("")
  unicode.split_where(plain, breaks_line).filter(line => not line.is_empty()).join(" ")
}

// These are Unicode's embeddings, overrides and isolates.
fn sets_direction(c: Char) -> Bool { c is '\u{202a}'..='\u{202e}' | '\u{2066}'..='\u{2069}' }

fn breaks_line(c: Char) -> Bool {
  c is '\n'..='\r' | '\u{1c}'..='\u{1e}' | '\u{85}' | '\u{2028}' | '\u{2029}'
}

// The words before and after a friend's name.
pub fn against(friend: Friend, yours: Trip) -> (Text, Text) {
  lead = yours.score() - friend.trip.score()
  if lead > 0 { return ("You beat ", " by {stars_text(lead)}") }
  if lead == 0 { ("A dead heat with ", "") } else { ("", " wins by {stars_text(-lead)}") }
}

// The one thing about this trip that's most worth remarking on.
pub fn afterword(results: Results) -> Text {
  if results.yours.film > 0 {
    return "You came home with {photos_text(results.yours.film)} left."
  }

  worst = results.yours.album.map(exit => results.road.stars(exit)).min() else 0
  missed = all_exits.filter(exit => not results.yours.album.has(exit))
  if missed.max_by(exit => results.road.stars(exit)) is some(exit)
      and results.road.stars(exit) > worst {
    lost = results.road.attractions[exit]
    return "The one that got away: the {lost.kind.title} at exit {mile_of(exit)}, with {stars_text(lost.stars)}."
  }

  if results.rivals.score() == results.yours.score() {
    return "Nobody could have done better, though Aunt Prudence did as well."
  }

  "Even the Old Trucker, who knows the whole road, did no better."
}

pub fn record_text(record: Record) -> Text {
  "{record.won.with_commas()} won, {record.tied.with_commas()} tied, {record.lost.with_commas()} lost"
}

// The spaces at its ends have been dropped.
pub fn name_problem(name: Str) -> Text? {
  if Name.of(name) is not none { return none }
  if name.is_empty() {
    return "Type a name, so that your friend knows who it's from."
  }

  "That name is too long. It can have up to {longest_name} characters."
}

pub fn loss_text(loss: Loss) -> Text? {
  match loss {
    :nothing => none
    :trips(1) => "One trip was lost, because its entry in the logbook was damaged."
    :trips(count) =>
      "{count.with_commas()} trips were lost, because their entries in the logbook were damaged."
    :everything => "Your earlier trips couldn't be read, because the logbook was damaged."
  }
}

pub fn damage_text(friends_trips: Int) -> Text? {
  match friends_trips {
    0 => none
    1 => "A friend's trip couldn't be read, because its saved entry was damaged."
    else => "{friends_trips.with_commas()} friends' trips couldn't be read, because their saved entries were damaged."
  }
}
