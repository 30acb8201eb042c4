// Saving with several tabs open, and with storage full.
import test_tabs { css, role, wait }
import ../testing/examples { ann, bo, link_from, logbook_of }
import ../testing/tabs {
  choose, followers, mirror_of, open_link, open_still, open_with, opening_of, play, reopen_road_66,
  start_road_66, unsaved_warning,
}

with test_tabs

test "two tabs share one trip" {
  first = start_road_66()
  second = open_still("/?road=66")
  wait(2s)
  play(first, "P")
  play(second, "-")
  expect first.is_visible("Exit 7") and second.is_visible("Exit 7")
  expect second.is_visible("5 photos left")
}

test "a choice isn't carried over to another exit, if a second tab got there first" {
  tab = start_road_66()
  tab.store(:unsent, "logbook", `{"roads":[[66,["drive_past"]]]}`, is_heard: false)
  choose(tab, "Take the exit")
  expect tab.is_visible("Exit 4") and tab.is_visible("Gas for 8 stops")
}

test "the game can be played when nothing can be saved" {
  tab = open_still("/?road=66")
  tab.set_storage_full(true)
  choose(tab, "Hit the road")
  play(tab, "P-")
  expect tab.is_visible("Exit 7") and tab.is_visible("5 photos left")
}

test "once there's room again, the next move saves all that was unsaved" {
  set_time_limit(2m)
  first = start_road_66()
  play(first, "--P")
  first.set_storage_full(true)
  play(first, "--")
  expect first.count(role(:alert)) == 1
  first.set_storage_full(false)

  second = open_still("/?road=7")
  choose(second, "Hit the road")
  play(second, "-")
  play(first, "-P")
  warnings = first.count(role(:alert))
  expect opening_of(first, 66) == "Exit 19, 4 photos left, 13 stars"
  expect opening_of(first, 7) == "Exit 4, 6 photos left, 0 stars"
  expect warnings == 0
}

// Road 66 is saved as "P", and this tab has two moves on it that aren't. Each row has what another
// tab then saves, and what's saved once this one has driven past one more exit.
test "whatever another tab has saved, it's kept, and so is all that doesn't clash with it" {
  set_time_limit(3m)
  (theirs, expected) = each(
    (logbook_of([(66, "P")]), logbook_of([(66, "P---")])),
    (logbook_of([(66, "P"), (7, "s")]), logbook_of([(66, "P---"), (7, "s")])),
    (logbook_of([(66, "P-")]), logbook_of([(66, "P--")])),
    (logbook_of([(66, "Ps")]), logbook_of([(66, "Ps-")])),
    (logbook_of([(66, "P---P"), (7, "")]), logbook_of([(66, "P---P-"), (7, "")])),
  )
  tab = reopen_road_66("P")
  tab.set_storage_full(true)
  play(tab, "--")
  tab.set_storage_full(false)
  tab.store(:unsent, "logbook", theirs)
  wait(2s)
  play(tab, "-")
  expect tab.stored(:unsent, "logbook") == expected
  expect tab.count(role(:alert)) == 0
}

test "a tab that hasn't heard of another's save still keeps it" {
  tab = reopen_road_66("P")
  tab.set_storage_full(true)
  play(tab, "-")
  tab.set_storage_full(false)
  tab.store(:unsent, "logbook", logbook_of([(66, "P"), (7, "s")]), is_heard: false)
  play(tab, "-")
  expect tab.stored(:unsent, "logbook") == logbook_of([(66, "P--"), (7, "s")])
}

test "a road that was begun with storage full is saved by a move on the next one" {
  tab = open_still("/?road=66")
  tab.set_storage_full(true)
  choose(tab, "Hit the road")
  play(tab, "P")
  tab.click("Front page")
  tab.set_storage_full(false)
  choose(tab, "Hit the road")
  expect opening_of(tab, 66) == "Exit 4, 5 photos left, 2 stars"
}

// Both trips are at exit 7, so the car has nowhere to go, but only this tab's met the Colonel.
test "when another tab's trip stands, the whole dashboard shows that one" {
  tab = reopen_road_66("-")
  tab.set_storage_full(true)
  play(tab, "P")
  expect tab.is_visible("adds 6") and tab.count(role(:alert)) == 1
  tab.set_storage_full(false)
  tab.store(:unsent, "logbook", logbook_of([(66, "--")]))
  wait(2s)
  expect tab.is_visible("Exit 7") and tab.is_visible("6 photos left")
  expect not tab.is_visible("adds 6") and tab.count(role(:alert)) == 0
}

test "with storage full a friend still joins, and is saved by the next move once there's room" {
  set_time_limit(2m)
  tab = open_with(`{"roads":[[66,["drive_past","drive_past","pull_in","take_photo"]]]}`)
  open_link(tab, "/?road=66")
  expect tab.is_visible("Exit 9") and tab.texts(css(".film h3")) == ["5 photos left"]
  expect followers(tab) == ["Prudence"] and tab.count(role(:alert)) == 0
  tab.set_storage_full(true)
  open_link(tab, link_from("Ann", ann))
  expect followers(tab) == ["Prudence", "Ann"] and tab.texts(role(:alert)) == [unsaved_warning]
  expect tab.address() == link_from("Ann", ann)
  tab.set_storage_full(false)
  play(tab, "-")
  expect tab.count(role(:alert)) == 0 and tab.address() == "/?road=66"
  tab.reload()
  expect tab.is_visible("Exit 12") and followers(tab) == ["Prudence", "Ann"]
}

test "tabs that took up challenges with storage full keep each other's, and a saved trip stands" {
  set_time_limit(2m)
  reopen_road_66("-").set_storage_full(true)
  tabs =
    [link_from("Ann", ann), link_from("Bo", bo), link_from("Ann", bo)].map(it => open_still(it))
  wait(2s)
  tabs[0].set_storage_full(false)
  for tab in tabs { play(tab, "-") }

  for tab in tabs {
    expect mirror_of(tab)[1..] == [
      "Ann took a photo: 4 photos left · 0 stars + 2 unseen",
      "Bo took a photo: 2 photos left · 0 stars + 4 unseen",
    ]
    expect tab.count(role(:alert)) == 0
  }
}
