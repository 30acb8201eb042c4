import test_tabs { css, wait }
import ./driver { choose, open_still, play, reopen_road_66, start_road_66 }

with test_tabs

test "each trip from the front page is on a new road, and is listed there" {
  tab = open_still("/")
  expect not tab.is_visible("Your latest trips")
  choose(tab, "Hit the road")
  first = tab.address()
  expect tab.is_visible("Exit 2")
  play(tab, "P")
  tab.click("Front page")
  choose(tab, "Hit the road")
  expect tab.address() != first
  tab.click("Front page")
  expect tab.is_visible("Your latest trips")
  expect tab.texts(css("nav a span"))
    == ["Under way, with 6 photos left", "Under way, with 5 photos left"]
}

// A test's random numbers are the same on every run, so this is the road that comes up first.
const first_random_road = 99_684

test "a new road is never one that has been driven" {
  tab = open_still("/")
  is_driven = each(false, true)
  if is_driven {
    tab.store(:local, "logbook", "\{\"roads\":[[{first_random_road},[\"drive_past\"]]]}")
  }

  choose(tab, "Hit the road")
  expect (tab.address() == "/?road={first_random_road}") == not is_driven
  expect tab.is_visible("Exit 2")
}

test "a link to a road that doesn't exist says so" {
  tab = open_still("/?road={each("0", "100000", "lobster", "-4")}")
  expect tab.is_visible("That link names no road, so you'll get a new one.")
  choose(tab, "Hit the road")
  expect tab.is_visible("Exit 2")
}

test "a reload doesn't turn back, even on the way to an exit" {
  tab = start_road_66()
  play(tab, "P")
  tab.click("Drive past")
  tab.reload()
  expect tab.is_visible("Exit 7") and tab.is_visible("5 photos left")
  tab.click("Take the exit")
  tab.reload()
  expect tab.is_visible("7 stars") and tab.is_visible("Gas for 6 stops")
}

test "going back leaves the trip, which carries on from the same exit" {
  tab = start_road_66()
  play(tab, "--")
  tab.click("Front page")
  tab.back()
  expect tab.is_visible("Exit 7")
  tab.click("Front page")
  tab.click(css("nav a"))
  expect tab.is_visible("Exit 7")
}

test "two tabs share one trip" {
  first = start_road_66()
  second = open_still("/?road=66")
  wait(2s)
  play(first, "P")
  play(second, "-")
  expect first.is_visible("Exit 7") and second.is_visible("Exit 7")
  expect second.is_visible("5 photos left")
}

test "a choice isn't carried over to another exit, if a second tab got there first" {
  tab = start_road_66()
  tab.store(:local, "logbook", `{"roads":[[66,["drive_past"]]]}`, is_heard: false)
  choose(tab, "Take the exit")
  expect tab.is_visible("Exit 4") and tab.is_visible("Gas for 8 stops")
}

test "the game can be played when nothing can be saved" {
  tab = open_still("/?road=66")
  tab.set_storage_full(true)
  choose(tab, "Hit the road")
  play(tab, "P-")
  expect tab.is_visible("Exit 7") and tab.is_visible("5 photos left")
}

test "a damaged logbook is set aside" {
  tab = start_road_66()
  tab.store(:local, "logbook", `{"roads":[[66,["reverse"]]]}`)
  tab.reload()
  choose(tab, "Hit the road")
  expect tab.is_visible("Exit 2")
}

const screens = [(340, 640), (390, 800), (844, 390), (920, 640), (1280, 720)]

test "on any screen, the clues and both choices show without scrolling" {
  set_time_limit(2m)
  tab = reopen_road_66("ssP---------")
  for (width, height) in screens {
    tab.resize(width, height)
    expect not tab.overflows_horizontally(css("html"))
    (clues, choices) = (tab.bounding_box(css(".clues")), tab.bounding_box(css(".choices")))
    expect not clues.overlaps(choices) and choices.y + choices.height <= F64(height)
  }
}

test "the front page and the album fit the width of any screen" {
  set_time_limit(2m)
  tab = reopen_road_66("PPPPPP")
  if each(false, true) { tab.click("Front page") }
  for (width, height) in screens {
    tab.resize(width, height)
    expect not tab.overflows_horizontally(css("html"))
  }
}

test "aimless clicking never breaks the page" {
  set_time_limit(3m)
  reopen_road_66(each("", "sP-PP-P--P---")).run_random_steps(40)
}
