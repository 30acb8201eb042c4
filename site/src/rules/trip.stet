// One driver's progress along a road. The player, the rival and the all-knowing driver each have a
// Trip, so all three are held to the same rules.
import json { Json }
import ./cards { Owner }
import ./outlook { Outlook }
import ./road { Exit, Habit, Road, Sighting, Stars, exit_count }

pub const exposures = 6

// If stopping were free, nobody would need to judge a billboard.
pub const most_stops = 8

// The first two are made on the highway, and the others while parked at an attraction.
pub type Move = drive_past | pull_in | take_photo | leave

pub Move is Json

pub type Trip {
  road: Road,

  // The exit that the driver is coming to, or is parked at. All the earlier ones are gone for good.
  pub readonly exit: Int,
  pub readonly is_parked: Bool,
  pub readonly film: Int,
  pub readonly stops: List<Exit>,
  pub readonly album: List<Exit>,
}
  claim 0 <= @exit <= exit_count

  // Every exposure is either still in the camera, or is one photo in the album.
  claim @film >= 0 and @film + @album.size == exposures

  // The photos are in the road's order, so no attraction is in the album twice.
  claim every later in 0..@album.size {
    every earlier in 0..later { @album[earlier] < @album[later] }
  }
  claim every photo in @album { photo < @exit and @stops.has(photo) }
  claim @stops.size <= most_stops
  claim every stop in @stops { stop < @exit or (stop == @exit and @is_parked) }
  claim if @is_parked { @exit < exit_count and @film > 0 and @stops.has(@exit) }

  // Passed attractions never return, whichever method is called.
  claim every method { @carries_on_from(old self) }

pub fn Trip.new(take road: Road) -> Trip {
  claim result.is_on(road) and result.exit == 0 and not result.is_parked
  claim result.stops.is_empty() and result.album.is_empty()

  Trip { road, exit: 0, is_parked: false, film: exposures, stops: [], album: [] }
}

pub fn Trip.is_on(self, road: Road) -> Bool { @road == road }

pub fn Trip.stops_left(self) -> Int { most_stops - @stops.size }

// A trip is over as soon as no further photo could be taken.
pub fn Trip.is_over(self) -> Bool {
  claim result
    == not (@is_parked
      or (@exit < exit_count and @album.size < exposures and @stops.size < most_stops))

  not @is_parked and (@exit == exit_count or @film == 0 or @stops_left() == 0)
}

pub fn Trip.allows(self, move: Move) -> Bool {
  // Until the trip is over there are always two choices, and after that there are none.
  claim result == (not @is_over() and @is_parked == (move is :take_photo | :leave))

  match move {
    :drive_past | :pull_in => not @is_parked and not @is_over()
    :take_photo | :leave => @is_parked
  }
}

// Returns false, and changes nothing, if the move isn't allowed.
pub fn Trip.make(edit self, move: Move) -> Bool {
  claim result == (old self).allows(move)
  claim if not result { identical(self, old self) }
  claim @road == old @road

  // A photo uses exactly one exposure, and nothing else touches the film or the album.
  claim if result and move == :take_photo {
    @film == old @film - 1 and @album == old @album + [old @exit]
  } else {
    @film == old @film and @album == old @album
  }

  // Pulling in uses one stop. Every other move goes on to the next exit, and none goes back.
  claim if result and move == :pull_in {
    @is_parked and @exit == old @exit and @stops == old @stops + [old @exit]
  }

  claim if result and move != :pull_in {
    not @is_parked and @exit == old @exit + 1 and @stops == old @stops
  }

  if not @allows(move) { return false }
  if move == :pull_in {
    @stops.push(@exit)
    @is_parked = true
    return true
  }

  if move == :take_photo {
    @album.push(@exit)
    @film -= 1
  }

  @is_parked = false
  @exit += 1
  true
}

// A photo scores what its attraction is really worth, whatever the billboard or the haze said.
pub fn Trip.score(self) -> Int {
  claim result == @album.sum(photo => @road.attractions[photo].stars)

  @album.sum(photo => @road.stars(photo))
}

// Only stopping at an attraction shows what it's worth.
pub fn Trip.stars_seen(self, exit: Exit) -> Stars? {
  claim result == if @stops.has(exit) { some(@road.stars(exit)) } else { none }

  if @stops.has(exit) { @road.stars(exit) } else { none }
}

// One stop gives an owner away, since the driver can hold the billboard up against the truth.
pub fn Trip.habit_learned(self, owner: Owner) -> Habit? {
  spec has_met = any stop in @stops { @road.attractions[stop].owner == owner }
  claim result == if has_met { some(@road.habit(owner)) } else { none }

  met_at = try @stops.first_where(stop => @road.sighting(stop).owner == owner)
  @road.sighting(met_at).boast - @road.stars(met_at)
}

// It's none once the trip is over.
pub fn Trip.outlook(self) -> Outlook? {
  claim (result is none) == @is_over()

  // The range that a driver is shown always holds the truth.
  claim if result is some(outlook) { outlook.range().has(@road.stars(@exit)) }

  // It has this exit's clues, the true counts, and the truth only while the car is parked.
  claim if result is some(outlook) {
    outlook.sighting == @road.sighting(@exit)
      and outlook.habit == @habit_learned(outlook.sighting.owner)
      and outlook.exits_left + @exit == exit_count
      and outlook.film + @album.size == exposures
      and outlook.stops_left + @stops.size == most_stops
      and outlook.stars == if @is_parked { some(@road.stars(@exit)) } else { none }
  }

  if @is_over() { return none }
  sighting = @road.sighting(@exit)
  Outlook {
    exits_left: exit_count - @exit,
    film: @film,
    stops_left: @stops_left(),
    sighting,
    habit: @habit_learned(sighting.owner),
    stars: @stars_seen(@exit),
  }
}

// An outlook gives nothing away. Two roads may differ in all that lies ahead, and in the worth of
// everything that the driver hasn't stopped at, and still the outlook is the same.
pub proof fn outlook_keeps_secrets(a: Trip, b: Trip) {
  require not a.is_over()
  require a.exit == b.exit and a.is_parked == b.is_parked and a.film == b.film
  require a.stops == b.stops
  require a.road.sighting(a.exit) == b.road.sighting(a.exit)
  require every stop in a.stops {
    a.road.sighting(stop) == b.road.sighting(stop) and a.road.stars(stop) == b.road.stars(stop)
  }

  claim a.outlook() == b.outlook()
}

pub spec fn Trip.after(self, move: Move) -> Trip {
  var next = copy self
  _ = next.make(move)
  next
}

// Every move that's allowed makes this smaller, so no trip goes on forever.
pub spec fn Trip.moves_to_go(self) -> Int {
  2 * (exit_count - @exit) - (if @is_parked { 1 } else { 0 })
}

// Whether this trip has only gone on from the earlier one. It keeps every photo and stop, and has
// gained none at an exit that had been passed.
pub spec fn Trip.carries_on_from(self, earlier: Trip) -> Bool {
  @road == earlier.road
    and @exit >= earlier.exit
    and (if @exit == earlier.exit and earlier.is_parked { @is_parked })
    and only_adds(earlier.album, @album, earlier.exit)
    and only_adds(earlier.stops, @stops, earlier.exit)
}

spec fn only_adds(before: [Exit], now: [Exit], first_open: Int) -> Bool {
  before.size <= now.size
    and (every place in 0..before.size { now[place] == before[place] })
    and (every place in before.size..now.size { now[place] >= first_open })
}

// The trip that comes of making each of these moves in turn.
pub spec fn trip_of(road: Road, moves: [Move]) -> Trip {
  latest = moves.last() else return Trip(road)
  trip_of(road, moves[..moves.size - 1]).after(latest)
}

// Moves that aren't allowed are skipped, so any list makes a fair trip.
pub fn replay(road: Road, moves: [Move]) -> Trip {
  claim result.is_on(road)
  claim result == trip_of(road, moves)

  var trip = Trip(road)
  for move in moves { _ = trip.make(move) }

  trip
}

// A reload replays the saved moves. However many have been added since, it never turns back.
pub proof fn more_moves_never_go_back(road: Road, earlier: List<Move>, later: List<Move>) {
  require begins_with(later, earlier)
  claim replay(road, later).carries_on_from(replay(road, earlier))

  each_move_carries_on(road, later, earlier.size)
}

pub spec fn begins_with(moves: [Move], start: [Move]) -> Bool {
  start.size <= moves.size and moves[..start.size] == start
}

proof fn each_move_carries_on(road: Road, moves: [Move], made: Int) {
  require 0 <= made <= moves.size
  claim trip_of(road, moves).carries_on_from(trip_of(road, moves[..made]))

  if made < moves.size { each_move_carries_on(road, moves[..moves.size - 1], made) }
}
