import ./driver { moves_of }
import ./rules/road { deal }

// On road 66, Aunt Prudence scores 45 and the Old Trucker 53.
fn ending(plan: Str) -> (Text, Text) {
  results = Results(deal(66), moves_of(plan))
  (headline(results), afterword(results))
}

test "either seven makes a perfect album" {
  expect ending(each("--PPPP---P----P", "---PPP---P---PP"))
    == ("A perfect album!", "Even the Old Trucker, who knows the whole road, did no better.")
}

test "a narrow win, a tie and a loss each name the best attraction that was missed" {
  twine = "The one that got away: the Ball of Twine at exit 37, with 10 stars."
  expect ending("--P-PPP-PP") == ("You beat Aunt Prudence by 1 star!", twine)
  expect ending("-PP-PPP--P") == ("A dead heat with Aunt Prudence", twine)
  expect ending("PP-PPP---P") == ("Aunt Prudence wins by 2 stars", twine)
}

test "unused film is remarked on" {
  expect ending("----------------")
    == ("Aunt Prudence wins by 45 stars", "You came home with 6 photos left.")
}
