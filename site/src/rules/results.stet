// The trips that the album compares.
import ./challenge { Challenge }
import ./friend { Friend, friends_on }
import ./outcome { retrace }
import ./rival
import ./road { Road }
import ./trip { Move, Trip, replay }
import ./trucker

pub type Results {
  pub readonly road: Road,
  pub readonly yours: Trip,
  pub readonly rivals: Trip,
  pub readonly truckers: Trip,
  pub readonly friends: List<Friend>,
}
  claim @yours.is_on(@road) and @rivals.is_on(@road) and @truckers.is_on(@road)
  claim @rivals.is_over() and rival.left_only_duds(@road, @rivals)

  // The all-knowing score is never below yours, or the rival's.
  claim @truckers.score() >= @yours.score() and @truckers.score() >= @rivals.score()

  // Nor is it below a friend's, which is worked out from this road just as yours is.
  claim every friend in @friends {
    friend.trip.is_on(@road) and @truckers.score() >= friend.trip.score()
  }

pub fn Results.new(road: Road, moves: [Move], challenges: [Challenge] = []) -> Results {
  claim result.road == road and result.yours == replay(road, moves)
  claim result.rivals == rival.drive(road) and result.truckers == trucker.drive(road)
  claim result.friends.size == challenges.size
  claim every place, sent in challenges {
    result.friends[place].name == sent.name
      and result.friends[place].trip == retrace(road, sent.outcomes)
  }

  yours = replay(road, moves)
  rivals = rival.drive(road)
  friends = friends_on(road, challenges)
  proof trucker.is_never_beaten(road, yours)
  proof trucker.is_never_beaten(road, rivals)
  prove every friend in friends { trucker.drive(road).score() >= friend.trip.score() } by {
    trucker.is_never_beaten(road, friend.trip)
  }

  Results { road, yours, rivals, truckers: trucker.drive(road), friends }
}

pub type Standing = perfect | ahead(by: Int) | level | behind(by: Int)

pub fn Results.standing(self) -> Standing {
  spec mine = @yours.score()
  spec hers = @rivals.score()
  spec best = @truckers.score()
  claim match result {
    :perfect => mine == best
    :ahead(lead) => hers < mine < best and hers + lead == mine
    :level => hers == mine and mine < best
    :behind(gap) => mine < hers and mine + gap == hers
  }

  lead = @yours.score() - @rivals.score()
  if @yours.score() == @truckers.score() { return :perfect }
  if lead > 0 { :ahead(lead) } else if lead == 0 { :level } else { :behind(-lead) }
}
