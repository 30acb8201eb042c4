import test_tabs { BrowserTab, css, role, wait }
import ../testing/examples { ann, bo, hal, link_from }
import ../testing/tabs {
  choose, open_link, play, reopen_road, reopen_road_66, send_challenge, start_road_66,
}

with test_tabs

// This is the example trip in README.md.
test "a whole trip ends in an album, with all three scores" {
  set_time_limit(3m)
  tab = start_road_66()
  play(tab, "sP-PP-P--P----")
  choose(tab, "Take the exit")
  tab.click("Take the photo")
  expect tab.is_visible(
    "Click! The Ball of Twine goes in the album. That was the last of the film."
  )
  wait(3s)
  expect tab.texts(css("h1")) == ["You beat Aunt Prudence by 3 stars!"]
  expect tab.texts(css(".total h2")) == ["Your album", "Aunt Prudence", "The Old Trucker"]
  expect tab.texts(css(".total strong")) == ["48 stars", "45 stars", "53 stars"]
  expect tab.texts(css(".prints .caption")) == [
    "Big Pineapple", "Concrete Dinosaur", "Giant's Chair", "Lawn Flamingo Rex", "Giant Lobster",
    "Ball of Twine",
  ]
  expect tab.texts(css(".prints small")).join(", ")
    == "Exit 4 · 5★, Exit 9 · 9★, Exit 12 · 8★, Exit 17 · 6★, Exit 24 · 10★, Exit 37 · 10★"
  expect tab.texts(css(".thumbnails li")).join("") == "8★9★6★10★5★7★" + "7★9★8★9★10★10★"
  tab.click("Front page")
  expect tab.is_visible("48 stars to Prudence's 45")
}

test "running out of gas ends the trip, and leaves blanks in the album" {
  tab = reopen_road_66("sssPsss")
  choose(tab, "Take the exit")
  tab.click("Save the film")
  expect tab.has_text(css(".aside"), "That was the last stop that you had gas for.")
  wait(2s)
  expect tab.texts(css(".total strong"))[0] == "9 stars" and tab.count(css(".blank")) == 5
}

test "driving past everything ends in an empty album" {
  tab = reopen_road_66("---------------")
  expect tab.is_visible("Last exit!")
  tab.click("Drive past")
  expect tab.is_visible("The Everlasting Cone slips by, for good. That was the last exit.")
  wait(2s)
  expect tab.texts(css(".total strong"))[0] == "0 stars" and tab.count(css(".blank")) == 6
}

test "a finished road can't be driven again, but a new one can" {
  tab = reopen_road_66("PPPPPP")
  expect tab.is_visible("Your album") and not tab.is_visible("Take the exit")
  choose(tab, "Drive a new road")
  expect tab.is_visible("Take the exit") and tab.is_visible("Exit 2")
  expect tab.is_visible("6 photos left")
  tab.back()
  expect tab.texts(css(".total strong"))[0] == "40 stars"
}

fn middle_of_print(tab: BrowserTab, place: Int) -> test_tabs.TestColor {
  print = css(".prints li:nth-child({place}) canvas")
  box = tab.bounding_box(print)
  tab.color_at(print, box.width * 0.47, box.height * 0.62)
}

test "each print shows its own attraction" {
  tab = reopen_road_66("--PPPP---P----P")
  dinosaur = middle_of_print(tab, 2)
  expect dinosaur.g > dinosaur.r + 50 and dinosaur.g > dinosaur.b + 40
  lobster = middle_of_print(tab, 5)
  expect lobster.r > lobster.g + 80
}

// The point is in the attraction's own units, where it stands on the origin.
fn color_in_photo(tab: BrowserTab, photo: Str, x: F64, y: F64) -> test_tabs.TestColor {
  unit = tab.bounding_box(photo).width / 440.0
  tab.color_at(photo, (220.0 + 1.7 * x) * unit, (392.0 + 1.7 * y) * unit)
}

// Only an attraction of 8 stars or more has balloons, and in a blur they'd be mixed with the sky.
fn balloons_in(tab: BrowserTab, list: Str) -> List<Bool> {
  yellow = test_tabs.TestColor { r: 0xff, g: 0xd2, b: 0x3a, a: 255 }
  List.filled_by(
    6,
    i => color_in_photo(tab, css("{list} li:nth-child({i + 1}) canvas"), -102.0, -102.0) == yellow,
  )
}

test "each driver's photos are in focus, and show the condition that their stars deserve" {
  tab = reopen_road_66("sP-PP-P--P----P")
  tab.resize(1280, 1200)
  expect balloons_in(tab, ".prints") == [5, 9, 8, 6, 10, 10].map(stars => stars >= 8)
  expect balloons_in(tab, ".others section:first-child")
    == [8, 9, 6, 10, 5, 7].map(stars => stars >= 8)
  expect balloons_in(tab, ".others section:last-child")
    == [7, 9, 8, 9, 10, 10].map(stars => stars >= 8)

  // Her fourth photo is the lobster, and his second is the dinosaur.
  lobster =
    color_in_photo(tab, css(".others section:first-child li:nth-child(4) canvas"), -8.0, -70.0)
  expect lobster.r > lobster.g + 80
  dinosaur =
    color_in_photo(tab, css(".others section:last-child li:nth-child(2) canvas"), -8.0, -70.0)
  expect dinosaur.g > dinosaur.r + 50
}

test "on a phone, a new road starts at the top of the page" {
  tab = reopen_road_66("PPPPPP")
  tab.resize(360, 560)
  choose(tab, "Drive a new road")
  expect tab.bounding_box(css(".mirror")).y == 0.0
}

fn totals(tab: BrowserTab) -> Text { tab.texts(css(".total h2, .total strong")).join(", ") }

test "each friend has a line under the headline, and photos and a total beside Prudence's" {
  set_time_limit(3m)
  tab = reopen_road_66(hal[..hal.size - 1])
  for link in [link_from("Bo", bo), link_from("Ann", ann)] { open_link(tab, link) }

  play(tab, "P")
  wait(2s)
  expect tab.texts(css("h1, .races p"))
    == ["You beat Aunt Prudence by 3 stars!", "Ann wins by 2 stars", "You beat Bo by 8 stars"]
  all = "Your album, 48 stars, Aunt Prudence, 45 stars, Ann, 50 stars, Bo, 40 stars, The Old Trucker, 53 stars"
  expect totals(tab) == all
  expect [2, 3].map(it => tab.texts(css(".others section:nth-child({it}) li")).join(""))
    == ["7★9★8★9★10★7★", "2★5★7★9★8★9★"]

  // The same link changes nothing, and nor does another Ann's.
  open_link(tab, link_from("Ann", ann))
  expect totals(tab) == all and tab.count(role(:alert)) == 0
  open_link(tab, link_from("Ann", bo))
  expect totals(tab) == all and tab.has_text(role(:alert), "Ann's first trip stands.")

  // A link carries only its sender's trip.
  anns_tab = reopen_road(66, ann, browser: "Ann's")
  open_link(anns_tab, send_challenge(tab, "Hal"))
  expect anns_tab.texts(css(".races p")) == ["You beat Hal by 2 stars"]
  expect totals(anns_tab)
    == "Your album, 50 stars, Aunt Prudence, 45 stars, Hal, 48 stars, The Old Trucker, 53 stars"
}
