import test_tabs { BrowserTab, TabStorageArea, css, role, wait }
import ./testing/examples { ann, logbook_of, spoiled_entries }
import ./testing/tabs {
  choose, drive_road_66, open_still, open_with, opening_of, play, reopen_road_66, roads_listed,
  start_road_66, store_friend, unsaved_warning,
}

with test_tabs

test "an open tab puts back its trips if they're written over, but not if storage is cleared" {
  tab = reopen_road_66("P")
  tab.store(:unsent, "logbook", each(logbook_of([(66, "")]), logbook_of([]), "damaged"))
  play(tab, "-")
  expect tab.stored(:unsent, "logbook") == logbook_of([(66, "P-")])
  tab.store(:unsent, "logbook", none)
  expect tab.is_visible("Hit the road") and tab.count(css("nav a")) == 0
}

test "each text that couldn't be read stays in the browser" {
  tab = reopen_road_66("P")
  for text in ["first", "second"] {
    tab.store(:unsent, "logbook", text)
    play(tab, "-")
  }

  expect ["logbook.unread", "logbook.unread.2"].map(key => tab.stored(:unsent, key) else "")
    == ["first", "second"]
}

const one_damaged = `{"roads":[[66,["drive_past","drive_past","pull_in","take_photo"]],[7,["reverse"]],[8,["pull_in","take_photo"]]]}`

const one_lost = "One trip was lost, because its entry in the logbook was damaged."

test "a damaged entry costs only its own trip" {
  set_time_limit(2m)
  tab = open_with(one_damaged)
  expect tab.texts(role(:alert)) == [one_lost]
  expect opening_of(tab, 8) == "Exit 4, 5 photos left, 9 stars"
  expect opening_of(tab, 66) == "Exit 9, 5 photos left, 7 stars"
  expect tab.texts(role(:alert)) == [one_lost]
  play(tab, "-")
  expect tab.count(role(:alert)) == 0
  expect opening_of(tab, 66) == "Exit 12, 5 photos left, 7 stars"
  expect tab.count(role(:alert)) == 0
  expect opening_of(tab, 8) == "Exit 4, 5 photos left, 9 stars"
  expect tab.stored(:unsent, "logbook.unread") == one_damaged
}

// A page reads JSON with the browser's parser, and the rules' own tests don't.
test "the page counts each kind of damaged entry, even in an earlier version's logbook" {
  text = "\{\"roads\":[[8,[]],{spoiled_entries.join(",")},[66,[]]]}"
  tab = open_with(text, area: each(:unsent, :local))
  expect tab.texts(role(:alert))
    == ["16 trips were lost, because their entries in the logbook were damaged."]
  expect roads_listed(tab) == ["Road 66", "Road 8"]
}

test "when the whole logbook is unreadable, the page says so, and a new trip is kept" {
  tab = open_with(`{"roads":[[66,["dri`)
  expect tab.texts(role(:alert))
    == ["Your earlier trips couldn't be read, because the logbook was damaged."]
  expect tab.count(css("nav a")) == 0
  choose(tab, "Hit the road")
  play(tab, "-")
  tab.reload()
  expect tab.is_visible("Exit 4") and tab.count(role(:alert)) == 0
  expect tab.stored(:unsent, "logbook.unread") == `{"roads":[[66,["dri`
}

test "a loss is still told while storage is full, and until any tab has saved" {
  tab = open_with(one_damaged, address: "/?road=66")
  tab.set_storage_full(true)
  play(tab, "-")
  expect tab.count(role(:alert)) == 2 and tab.stored(:unsent, "logbook") == one_damaged
  tab.set_storage_full(false)
  choose(open_still("/?road=7"), "Hit the road")
  expect tab.count(role(:alert)) == 1 and not tab.is_visible(one_lost)
}

// How the logbook that a tab falls asleep with came to be there.
type Origin = begun_here | earlier_version | oldest_version | damaged

// It knows of Ann, and unless the logbook is damaged, of a trip on road 66 that's at exit 7.
fn tab_with_a_past(origin: Origin) -> BrowserTab {
  tab = match origin {
    :begun_here => start_road_66()
    :earlier_version => open_with(logbook_of([(66, "P-")]))
    :oldest_version => open_with(logbook_of([(66, "P-")]), area: :local)
    :damaged => open_with("damaged")
  }

  if origin == :begun_here { play(tab, "P-") }
  store_friend(tab, "Ann", ann)
  tab
}

// Unheard, all that's stored gives way to what a new browser saves of this one trip.
fn delete_and_drive(sleeper: BrowserTab, road: Int, plan: Str) {
  fresh = open_still("/?road={road}", browser: "fresh")
  choose(fresh, "Hit the road")
  play(fresh, plan)
  for area in [TabStorageArea.local, :unsent] {
    for key in sleeper.stored_keys(area) + fresh.stored_keys(area) {
      sleeper.store(area, key, fresh.stored(area, key), is_heard: false)
    }
  }
}

fn has_friends_saved(tab: BrowserTab) -> Bool {
  tab.stored_keys(:unsent).any(key => key.starts_with("friend/"))
}

test "whatever a sleeping tab knew before the data was deleted, it saves none of it again" {
  set_time_limit(5m)
  origin = each(Origin.all)
  (road, plan) = each((66, "P"), (66, "P-"), (8, ""))
  tab = tab_with_a_past(origin)
  tab.visit("/?road=9")
  delete_and_drive(tab, road, plan)
  choose(tab, "Hit the road")
  expect tab.stored(:unsent, "logbook") == logbook_of([(road, plan), (9, "")])
  expect not has_friends_saved(tab) and tab.count(role(:alert)) == 0
  expect tab.is_visible("Exit 2")
}

test "a move on a deleted trip is dropped, and the screen shows what has been saved since" {
  set_time_limit(3m)
  (road, plan, shown) = each(
    (66, "", "Exit 2, 6 photos left"),
    (66, "--", "Exit 7, 6 photos left"),
    (8, "-", "You've been sent down road 66."),
  )
  tab = tab_with_a_past(:begun_here)
  delete_and_drive(tab, road, plan)
  choose(tab, "Drive past")
  expect tab.stored(:unsent, "logbook") == logbook_of([(road, plan)])
  expect not has_friends_saved(tab) and tab.count(role(:alert)) == 0
  expect tab.texts(css(".exit-number, .film h3, .notebook strong, .start p")).join(", ") == shown
}

test "losing only the logbook's mark counts as deletion, so unsaved moves go without a warning" {
  tab = drive_road_66("P")
  tab.set_storage_full(true)
  play(tab, "--")
  expect tab.is_visible("Exit 9")
  expect tab.texts(role(:alert)) == [unsaved_warning]
  tab.set_storage_full(false)
  [mark] = tab.stored_keys(:unsent).filter(key => key.starts_with("logbook.mark/"))
    else panic("a new logbook has one mark")
  tab.store(:unsent, mark, none)
  wait(2s)
  expect tab.is_visible("Exit 4") and tab.is_visible("5 photos left")
  expect tab.count(role(:alert)) == 0
}
