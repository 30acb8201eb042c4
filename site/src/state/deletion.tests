// What a tab forgets when the browser's data is deleted, whether it's awake or asleep.
import test_tabs { BrowserTab, TabStorageArea, css, role, wait }
import ../testing/examples { ann, logbook_of }
import ../testing/tabs {
  choose, drive_road_66, followers, open_still, open_with, play, reopen_road_66, start_road_66,
  store_friend, unsaved_warning, with_ann_and_bo,
}

with test_tabs

test "an open tab puts back its trips if they're written over, but not if storage is cleared" {
  tab = reopen_road_66("P")
  tab.store(:unsent, "logbook", each(logbook_of([(66, "")]), logbook_of([]), "damaged"))
  play(tab, "-")
  expect tab.stored(:unsent, "logbook") == logbook_of([(66, "P-")])
  tab.store(:unsent, "logbook", none)
  expect tab.is_visible("Hit the road") and tab.count(css("nav a")) == 0
}

test "an open tab forgets its friends if storage is cleared" {
  tab = with_ann_and_bo()
  keys = tab.stored_keys(:unsent)
  for key in each(keys, keys.reversed()) { tab.store(:unsent, key, none) }

  expect tab.count(role(:alert)) == 0
  choose(tab, "Hit the road")
  expect followers(tab) == ["Prudence"]
  expect tab.stored_keys(:unsent).map(key => key.cut('/').0) == ["logbook", "logbook.mark"]
}

test "losing only the logbook's mark counts as deletion, so unsaved moves go without a warning" {
  tab = drive_road_66("P")
  tab.set_storage_full(true)
  play(tab, "--")
  expect tab.is_visible("Exit 9")
  expect tab.texts(role(:alert)) == [unsaved_warning]
  tab.set_storage_full(false)
  [mark] = tab.stored_keys(:unsent).filter(key => key.starts_with("logbook.mark/"))
    else panic("a new logbook has one mark")
  tab.store(:unsent, mark, none)
  wait(2s)
  expect tab.is_visible("Exit 4") and tab.is_visible("5 photos left")
  expect tab.count(role(:alert)) == 0
}

// How the logbook that a tab falls asleep with came to be there.
type Origin = begun_here | earlier_version | oldest_version | damaged

// It knows of Ann, and unless the logbook is damaged, of a trip on road 66 that's at exit 7.
fn tab_with_a_past(origin: Origin) -> BrowserTab {
  tab = match origin {
    :begun_here => start_road_66()
    :earlier_version => open_with(logbook_of([(66, "P-")]))
    :oldest_version => open_with(logbook_of([(66, "P-")]), area: :local)
    :damaged => open_with("damaged")
  }

  if origin == :begun_here { play(tab, "P-") }
  store_friend(tab, "Ann", ann)
  tab
}

// Unheard, all that's stored gives way to what a new browser saves of this one trip.
fn delete_and_drive(sleeper: BrowserTab, road: Int, plan: Str) {
  fresh = open_still("/?road={road}", browser: "fresh")
  choose(fresh, "Hit the road")
  play(fresh, plan)
  for area in [TabStorageArea.local, :unsent] {
    for key in sleeper.stored_keys(area) + fresh.stored_keys(area) {
      sleeper.store(area, key, fresh.stored(area, key), is_heard: false)
    }
  }
}

fn has_friends_saved(tab: BrowserTab) -> Bool {
  tab.stored_keys(:unsent).any(key => key.starts_with("friend/"))
}

test "whatever a sleeping tab knew before the data was deleted, it saves none of it again" {
  set_time_limit(5m)
  origin = each(Origin.all)
  (road, plan) = each((66, "P"), (66, "P-"), (8, ""))
  tab = tab_with_a_past(origin)
  tab.visit("/?road=9")
  delete_and_drive(tab, road, plan)
  choose(tab, "Hit the road")
  expect tab.stored(:unsent, "logbook") == logbook_of([(road, plan), (9, "")])
  expect not has_friends_saved(tab) and tab.count(role(:alert)) == 0
  expect tab.is_visible("Exit 2")
}

test "a move on a deleted trip is dropped, and the screen shows what has been saved since" {
  set_time_limit(3m)
  (road, plan, shown) = each(
    (66, "", "Exit 2, 6 photos left"),
    (66, "--", "Exit 7, 6 photos left"),
    (8, "-", "You've been sent down road 66."),
  )
  tab = tab_with_a_past(:begun_here)
  delete_and_drive(tab, road, plan)
  choose(tab, "Drive past")
  expect tab.stored(:unsent, "logbook") == logbook_of([(road, plan)])
  expect not has_friends_saved(tab) and tab.count(role(:alert)) == 0
  expect tab.texts(css(".exit-number, .film h3, .notebook strong, .start p")).join(", ") == shown
}
