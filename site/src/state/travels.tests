// Setting out, and which road the game picks.
import test_tabs { css }
import ../testing/examples { logbook_of }
import ../testing/tabs { choose, open_still, open_with, play, reopen_road }

with test_tabs

test "each trip from the front page is on a new road, and is listed there" {
  tab = open_still("/")
  expect not tab.is_visible("Your latest trips")
  choose(tab, "Hit the road")
  first = tab.address()
  expect tab.is_visible("Exit 2")
  play(tab, "P")
  tab.click("Front page")
  choose(tab, "Hit the road")
  expect tab.address() != first
  tab.click("Front page")
  expect tab.is_visible("Your latest trips")
  expect tab.texts(css("nav a span"))
    == ["Under way, with 6 photos left", "Under way, with 5 photos left"]
}

// Only every hundredth road is left, so the first few that come up will have been driven.
test "a new road is never one that has been driven" {
  set_time_limit(2m)
  driven = List.filled_by(road_count, i => i + 1).filter(number => number % 100 != 0)
  tab = open_still("/")
  tab.store(:unsent, "logbook", logbook_of(driven.map(it => (it, ""))))
  expect tab.is_visible("Road {road_count}")
  choose(tab, "Hit the road")
  expect tab.address().starts_with("/?road=") and tab.address().ends_with("00")
  expect tab.is_visible("Exit 2")
}

// Prudence ties the Trucker on roads 1, 4 and 9. Road 66 is finished, so it has an album.
test "the game picks the road that can be won, then the others, and then has none to offer" {
  set_time_limit(3m)
  driven = List.filled_by(road_count, i => i + 1).filter(it => it is not 1 | 2 | 4 | 9)
  logbook = logbook_of(driven.map(it => (it, if it == 66 { "PPPPPP" } else { "" })))
  (address, button) = each(("/", "Hit the road"), ("/?road=66", "Drive a new road"))
  tab = open_with(logbook, address: address)
  var picked = List<Text>()
  for _ in 0..4 {
    tab.click(button)
    picked.push(tab.address())
    tab.back()
  }

  expect picked[0] == "/?road=2" and picked[1..].sorted() == ["/?road=1", "/?road=4", "/?road=9"]
  expect not tab.is_visible(button)
  expect tab.is_visible(
    if address == "/" { "You've set out on every road there is." } else { "Your album" }
  )
}

test "a link still opens a road where Aunt Prudence can only be tied" {
  tab = open_still("/?road=4")
  choose(tab, "Hit the road")
  expect tab.address() == "/?road=4" and tab.is_visible("Exit 2")
  expect reopen_road(4, "PPPPPP").texts(css(".total strong"))[1..] == ["54 stars", "54 stars"]
}
