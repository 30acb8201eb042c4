// A road is everything that's true about one game, including all that a driver can't see.
import random
import ./cards { Kind, Owner }

pub const road_miles = 40
pub const exit_count = 16
pub const most_stars = 10
pub const worst_habit = 6

// From the highway, an attraction looks up to this many stars better or worse than it is.
pub const thickest_haze = 3

pub const road_count = 99_999

pub type RoadNumber = Int where 1 <= it <= road_count

// Exits are counted from 0 in the code. People see the mile that each is at.
pub type Exit = Int where 0 <= it < exit_count
pub type Stars = Int where 1 <= it <= most_stars

// The number of stars that an owner adds to every one of their billboards.
pub type Habit = Int where 0 <= it <= worst_habit
pub type Haze = Int where -thickest_haze <= it <= thickest_haze
pub type Boast = Int where 1 <= it <= most_stars + worst_habit

pub data Attraction { kind: Kind, owner: Owner, stars: Stars, haze: Haze }

// What can be seen of an attraction from the highway.
pub data Sighting { kind: Kind, owner: Owner, boast: Boast, looks: Stars }

// There's a habit for each owner, in the order of Owner.all.
pub data Road { attractions: List<Attraction>, habits: List<Habit> }
  where attractions.size == exit_count and habits.size == Owner.all.size

pub const all_exits: List<Exit> = List.filled_by(exit_count, exit => Exit(exit))

// The exits are two and a half miles apart, from mile 2 to mile 39.
pub fn mile_of(exit: Exit) -> Int {
  claim 0 < result < road_miles

  2 + exit * 5 / 2
}

pub fn Road.stars(self, exit: Exit) -> Stars { @attractions[exit].stars }

pub fn Road.habit(self, owner: Owner) -> Habit { @habits[Int(owner)] }

pub fn Road.sighting(self, exit: Exit) -> Sighting {
  claim result.kind == @attractions[exit].kind and result.owner == @attractions[exit].owner

  // A billboard exaggerates by exactly its owner's habit, and so never undersells.
  claim result.boast == @stars(exit) + @habit(result.owner)
  claim (result.looks - @stars(exit)).abs() <= thickest_haze

  // It's the haze that's seen, and not the truth. Off the scale, it looks like the nearer end.
  spec hazy = @stars(exit) + @attractions[exit].haze
  claim if 1 <= hazy <= most_stars { result.looks == hazy }
  claim (if hazy < 1 { result.looks == 1 })
    and (if hazy > most_stars { result.looks == most_stars })

  Attraction { kind, owner, stars, haze } = @attractions[exit]
  looks = (stars + haze).clamp(1, most_stars)
  Sighting { kind, owner, boast: stars + @habit(owner), looks }
}

// The same number always deals the same road, which saved trips and shared links rely on.
pub fn deal(number: RoadNumber) -> Road {
  var rng = random.new(number)
  kinds = shuffled(edit rng, Kind.all)
  stars = shuffled(edit rng, star_deck)
  owners = shuffled(edit rng, owner_deck)
  habits = shuffled(edit rng, habit_deck)

  var attractions = List<Attraction>()
  for exit in 0..exit_count {
    haze = rng.below(2 * thickest_haze + 1) - thickest_haze
    attractions.push(Attraction {
      kind: kinds[exit],
      owner: owners[exit],
      stars: stars[exit],
      haze,
    })
  }

  Road { attractions, habits: habits[..Owner.all.size] }
}

const star_deck: List<Stars> = [1, 1, 2, 2, 3, 3, 4, 4, 5, 5, 6, 6, 7, 7, 8, 8, 9, 9, 10, 10]
const habit_deck: List<Habit> = [0, 1, 2, 3, 4, 5, 6]
const owner_deck: List<Owner> = Owner.all.flat_map(owner => List.filled(4, owner))

fn shuffled<T: Copy>(edit rng: random.Rng, deck: [T]) -> List<T> {
  var cards: List<T> = deck
  rng.shuffle(edit cards)
  cards
}
