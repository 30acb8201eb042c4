// A saved trip carries on from where it was, and is never shortened.
import test_tabs { BrowserTab, css, wait }
import ../testing/examples { logbook_of }
import ../testing/tabs { choose, open_with, opening_of, play, start_road_66 }

with test_tabs

test "a reload doesn't turn back, even on the way to an exit" {
  tab = start_road_66()
  play(tab, "P")
  tab.click("Drive past")
  tab.reload()
  expect tab.is_visible("Exit 7") and tab.is_visible("5 photos left")
  tab.click("Take the exit")
  tab.reload()
  expect tab.is_visible("7 stars") and tab.is_visible("Gas for 6 stops")
}

test "the trips that an earlier version of the page saved are kept, and carry on" {
  tab = open_with(
    `{"roads":[[7,["pull_in","take_photo"]],[66,["drive_past"]]]}`,
    address: "/?road=66",
    area: :local,
  )
  expect tab.is_visible("Exit 4")
  play(tab, "PP")
  tab.reload()
  expect tab.is_visible("Exit 9")
  tab.click("Front page")
  expect tab.texts(css("nav a span"))
    == ["Under way, with 4 photos left", "Under way, with 5 photos left"]
}

// Road 66 was begun first, and is at exit 9. Road 8 is finished.
const many_trips: List<(Int, Text)> =
  [(66, "--P"), (8, "PPPPPP")] + List.filled_by(300, i => (101 + i, "sP-"))

// Whether the saved logbook begins with just these trips.
fn has_saved(tab: BrowserTab, trips: [(Int, Text)]) -> Bool {
  text = tab.stored(:unsent, "logbook") else return false
  text.starts_with(logbook_of(trips).strip_suffix("]}") else panic("a logbook ends so"))
}

test "nothing that can be pressed drops or shortens a saved trip" {
  set_time_limit(4m)
  (address, button) = each(
    ("/", "Hit the road"),
    ("/?road=7", "Hit the road"),
    ("/?road=8", "Drive a new road"),
    ("/?road=9", "Drive past"),
    ("/?road=9", "Turn sound off"),
  )
  tab = open_with(logbook_of(many_trips + [(9, "")]), address: address)
  wait(2s)
  choose(tab, button)
  expect has_saved(tab, many_trips)
  expect opening_of(tab, 66) == "Exit 9, 5 photos left, 7 stars"
}

test "setting out on a new road keeps an old trip's unsaved moves" {
  tab = open_with(logbook_of(many_trips), address: "/?road=66")
  tab.set_storage_full(true)
  play(tab, "-")
  tab.click("Front page")
  tab.set_storage_full(false)
  choose(tab, "Hit the road")
  expect has_saved(tab, [(66, "--P-")] + many_trips[1..])
}
