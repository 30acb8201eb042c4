import ./rules/road { RoadNumber, deal }
import ./rules/trip { Move, replay }
import ./testing/examples { challenge_by, moves_of }

// On road 66, Aunt Prudence scores 45 and the Old Trucker 53.
fn ending(plan: Str) -> (Text, Text) {
  results = Results(deal(66), moves_of(plan))
  (headline(results), afterword(results))
}

test "either seven makes a perfect album" {
  expect ending(each("--PPPP---P----P", "---PPP---P---PP"))
    == ("A perfect album!", "Even the Old Trucker, who knows the whole road, did no better.")
}

test "a narrow win, a tie and a loss each name the best attraction that was missed" {
  twine = "The one that got away: the Ball of Twine at exit 37, with 10 stars."
  expect ending("--P-PPP-PP") == ("You beat Aunt Prudence by 1 star!", twine)
  expect ending("-PP-PPP--P") == ("A dead heat with Aunt Prudence", twine)
  expect ending("PP-PPP---P") == ("Aunt Prudence wins by 2 stars", twine)
}

test "unused film is remarked on" {
  expect ending("----------------")
    == ("Aunt Prudence wins by 45 stars", "You came home with 6 photos left.")
}

test "matching her perfect album is a tie for the best" {
  results = Results(deal(1), moves_of("-P---PP---PPP"))
  expect (headline(results), afterword(results))
    == ("A perfect album!", "Nobody could have done better, though Aunt Prudence did as well.")
}

// Swapping one of the trucker's photos for another exit's comes as near to perfect as can be.
test "an album is called unbeatable only if it is" (
  number: RoadNumber,
  dropped: Exit,
  added: Exit,
) {
  best = Results(deal(number), []).truckers
  album =
    best.album.map(exit => if exit == dropped and not best.album.has(added) { added } else { exit })
  plan = all_exits.map(exit => if album.has(exit) { "P" } else { "-" }).join("")
  results = Results(deal(number), moves_of(plan))
  is_perfect = results.yours.score() == best.score()
  expect (headline(results) == "A perfect album!") == is_perfect
  expect afterword(results).starts_with("The one that got away") == not is_perfect
}

test "an album that's one star short is told what it missed" {
  expect ending("---PPPP--P----P").1
    == "The one that got away: the Peach Water Tower at exit 7, with 7 stars."
}

// How full the album would get if the driver made these moves, and then photographed everything.
fn most_photos(moves: [Move]) -> Int {
  replay(deal(66), moves + [Move.take_photo] + moves_of("PPPPPP")).album.size
}

// What's warned of depends only on the exits, the gas and the film, so this tries every mix of
// them.
test "a warning is given just when a choice would cost a photo" {
  for photos in 0..6 {
    for duds in 0..8 - photos {
      for passed in 0..16 - photos - duds {
        moves = moves_of("P".repeat(photos) + "s".repeat(duds) + "-".repeat(passed))
        parked = moves + [Move.pull_in]
        passing_costs = most_photos(moves + [Move.drive_past]) < most_photos(moves)
        leaving_costs = most_photos(parked + [Move.leave]) < most_photos(moves)
        expect warning_after(moves)
          == if passing_costs { "No exits" } else if leaving_costs { "No gas" } else { "" }
        expect warning_after(parked) == if leaving_costs { "You have" } else { "" }
      }
    }
  }
}

// The first two words tell the warnings apart.
fn warning_after(moves: [Move]) -> Text {
  outlook = replay(deal(66), moves).outlook() else panic("the trip is over")
  warning(outlook).map(it => it.words().list()[..2].join(" ")) else ""
}

test "a friend's line says who won, and by how much" {
  lines = ["--P-PPP-PP", "-PP-PPP--P", "PP-PPP---P"].map(plan => {
    results = Results(deal(66), moves_of("-PP-PPP--P"), challenges: [challenge_by("Bo", plan)])
    (before, after) = against(results.friends[0], results.yours)
    "{before}Bo{after}"
  })

  expect lines == ["Bo wins by 1 star", "A dead heat with Bo", "You beat Bo by 2 stars"]
}

test "a name is shown as it was typed, but for its line breaks and changes of direction" {
  for name in ["Zoë", "Nguye\u{302}\u{303}n", "דן", "A  B", "👩\u{200d}🚀", "\u{200b}"] {
    expect name_text(name) == name
  }

  expect ["A\n\n\nB", "A\r\nB", "A\u{2028}\u{202e}\nB"].all(name => name_text(name) == "A B")
  expect name_text("\u{2069}\u{202e}Eve") == "Eve"
}
