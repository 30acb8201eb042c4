// The three trips that the album compares.
import ./rival
import ./road { Road }
import ./trip { Move, Trip, replay }
import ./trucker

pub type Results {
  pub readonly road: Road,
  pub readonly yours: Trip,
  pub readonly rivals: Trip,
  pub readonly truckers: Trip,
}
  claim @yours.is_on(@road) and @rivals.is_on(@road) and @truckers.is_on(@road)
  claim @rivals.is_over() and rival.left_only_duds(@road, @rivals)

  // The all-knowing score is never below yours, or the rival's.
  claim @truckers.score() >= @yours.score() and @truckers.score() >= @rivals.score()

pub fn Results.new(road: Road, moves: [Move]) -> Results {
  claim result.road == road and result.yours == replay(road, moves)
  claim result.rivals == rival.drive(road) and result.truckers == trucker.drive(road)

  yours = replay(road, moves)
  rivals = rival.drive(road)
  proof trucker.is_never_beaten(road, yours)
  proof trucker.is_never_beaten(road, rivals)
  Results { road, yours, rivals, truckers: trucker.drive(road) }
}

pub type Standing = perfect | ahead(by: Int) | level | behind(by: Int)

pub fn Results.standing(self) -> Standing {
  spec mine = @yours.score()
  spec hers = @rivals.score()
  spec best = @truckers.score()
  claim match result {
    :perfect => mine == best
    :ahead(lead) => hers < mine < best and hers + lead == mine
    :level => hers == mine and mine < best
    :behind(gap) => mine < hers and mine + gap == hers
  }

  lead = @yours.score() - @rivals.score()
  if @yours.score() == @truckers.score() { return :perfect }
  if lead > 0 { :ahead(lead) } else if lead == 0 { :level } else { :behind(-lead) }
}
