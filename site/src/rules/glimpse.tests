import ../testing/examples { ann, moves_of }
import ./road { deal }
import ./trip { Move, replay }

fn glimpse_on_road_66(theirs: Str, yours: [Move]) -> Glimpse {
  glimpse_of(replay(deal(66), moves_of(theirs)), replay(deal(66), yours))
}

test "nothing is seen of the first exit until it's left, even from beside its attraction" {
  expect glimpse_on_road_66("PPPPPP", each([], [Move.pull_in]))
    == Glimpse { latest: none, film: 6, stars: 0, unseen: 0 }
}

test "a photo's stars count only where you stopped too, with or without a photo of your own" {
  expect glimpse_on_road_66(ann, moves_of("---P"))
    == Glimpse { latest: :photographed, film: 4, stars: 9, unseen: 1 }
  expect glimpse_on_road_66(ann, moves_of("---Ps-"))
    == Glimpse { latest: :photographed, film: 2, stars: 17, unseen: 2 }
}

test "a trip is over only at an exit that its driver never reached" {
  (theirs, exits) = each(("PPPPPP", 6), ("ssssssss", 8))
  expect glimpse_on_road_66(theirs, moves_of("-".repeat(exits))).latest != :unreached
  expect glimpse_on_road_66(theirs, moves_of("-".repeat(exits + 1))).latest == :unreached
}
