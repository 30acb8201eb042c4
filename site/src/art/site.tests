import ../rules/road { deal }
import ../rules/trip { Move, replay }

// The first attraction on road 66 looks like 3 stars, and is worth 2.
fn seen_from(along: F64, moves: [Move]) -> Appearance {
  position = route.choosing_point(0) + along
  sites_near(position, deal(66), replay(deal(66), moves))[0].appearance(position)
}

test "an attraction sharpens on the approach, but is still blurred at the exit" {
  expect seen_from(-200.0, []).blur > seen_from(-100.0, []).blur
  expect seen_from(-100.0, []).blur > seen_from(0.0, []).blur
  expect seen_from(0.0, []).blur > 0.3 and seen_from(0.0, []).stars == 3.0
}

test "driving past never shows the truth" {
  seen = seen_from(F64(20 * each(0..8)), [:drive_past])
  expect seen.blur > 0.3 and seen.stars == 3.0
}

test "parking shows the truth, in focus" {
  expect seen_from(route.parking_offset, [:pull_in])
    == Appearance { kind: :duck, stars: 2.0, blur: 0.0 }
}

test "the signs give the exit's mile and the owner's boast" {
  near = sites_near(route.choosing_point(9), deal(66), Trip(deal(66)))[0]
  expect near.lettering() == Lettering {
    exit: "24",
    presenter: "THE COLONEL PRESENTS",
    title: "Giant Lobster",
    boast: "16",
    unit: "STARS!",
    pitch: "900 miles from the sea!",
  }
}
