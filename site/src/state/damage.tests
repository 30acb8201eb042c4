// Damage to the logbook, and then to friends' entries.
import test_tabs { css, role }
import ../testing/examples { ann, link_from, spoiled_entries }
import ../testing/tabs {
  choose, followers, open_link, open_still, open_with, opening_of, play, reopen_road_66,
  roads_listed, start_road_66, unsaved_warning, with_ann_and_bo,
}

with test_tabs

test "a damaged logbook is set aside" {
  tab = start_road_66()
  tab.store(:unsent, "logbook", `{"roads":[[66,["reverse"]]]}`)
  tab.reload()
  choose(tab, "Hit the road")
  expect tab.is_visible("Exit 2")
}

test "each text that couldn't be read stays in the browser" {
  tab = reopen_road_66("P")
  for text in ["first", "second"] {
    tab.store(:unsent, "logbook", text)
    play(tab, "-")
  }

  expect ["logbook.unread", "logbook.unread.2"].map(key => tab.stored(:unsent, key) else "")
    == ["first", "second"]
}

const with_road_7_damaged = `{"roads":[[66,["drive_past","drive_past","pull_in","take_photo"]],[7,["reverse"]],[8,["pull_in","take_photo"]]]}`

const one_trip_lost = "One trip was lost, because its entry in the logbook was damaged."

test "a damaged entry costs only its own trip" {
  set_time_limit(2m)
  tab = open_with(with_road_7_damaged)
  expect tab.texts(role(:alert)) == [one_trip_lost]
  expect opening_of(tab, 8) == "Exit 4, 5 photos left, 9 stars"
  expect opening_of(tab, 66) == "Exit 9, 5 photos left, 7 stars"
  expect tab.texts(role(:alert)) == [one_trip_lost]
  play(tab, "-")
  expect tab.count(role(:alert)) == 0
  expect opening_of(tab, 66) == "Exit 12, 5 photos left, 7 stars"
  expect tab.count(role(:alert)) == 0
  expect opening_of(tab, 8) == "Exit 4, 5 photos left, 9 stars"
  expect tab.stored(:unsent, "logbook.unread") == with_road_7_damaged
}

// A page reads JSON with the browser's parser, and the rules' own tests don't.
test "the page counts each kind of damaged entry, even in an earlier version's logbook" {
  text = "\{\"roads\":[[8,[]],{spoiled_entries.join(",")},[66,[]]]}"
  tab = open_with(text, area: each(:unsent, :local))
  expect tab.texts(role(:alert))
    == ["16 trips were lost, because their entries in the logbook were damaged."]
  expect roads_listed(tab) == ["Road 66", "Road 8"]
}

test "when the whole logbook is unreadable, the page says so, and a new trip is kept" {
  tab = open_with(`{"roads":[[66,["dri`)
  expect tab.texts(role(:alert))
    == ["Your earlier trips couldn't be read, because the logbook was damaged."]
  expect tab.count(css("nav a")) == 0
  choose(tab, "Hit the road")
  play(tab, "-")
  tab.reload()
  expect tab.is_visible("Exit 4") and tab.count(role(:alert)) == 0
  expect tab.stored(:unsent, "logbook.unread") == `{"roads":[[66,["dri`
}

test "a loss is still told while storage is full, and until any tab has saved" {
  tab = open_with(with_road_7_damaged, address: "/?road=66")
  tab.set_storage_full(true)
  play(tab, "-")
  expect tab.count(role(:alert)) == 2 and tab.stored(:unsent, "logbook") == with_road_7_damaged
  tab.set_storage_full(false)
  choose(open_still("/?road=7"), "Hit the road")
  expect tab.count(role(:alert)) == 1 and not tab.is_visible(one_trip_lost)
}

const one_friend_damaged = "A friend's trip couldn't be read, because its saved entry was damaged."

const cut_short = `{"road":66,"name":"Ann","outcomes":["sto`

test "damage to a friend's trip costs no other, and is told until the next move" {
  tab = with_ann_and_bo()
  tab.store(:unsent, "friend/66/Ann", cut_short)
  open_link(tab, "/?road=66")
  expect tab.is_visible("Exit 4") and followers(tab) == ["Prudence", "Bo"]
  expect tab.texts(role(:alert)) == [one_friend_damaged]
  play(tab, "-")
  expect tab.count(role(:alert)) == 0 and tab.stored(:unsent, "logbook.unread") == cut_short
  tab.reload()
  expect tab.count(role(:alert)) == 0 and followers(tab) == ["Prudence", "Bo"]
}

test "opening a link doesn't hide the news of damage, and brings its own friend back" {
  set_time_limit(2m)
  tab = with_ann_and_bo()
  for key in ["friend/66/Ann", "friend/66/Bo"] { tab.store(:unsent, key, "damaged") }

  tab.store(:unsent, "logbook", `{"roads":[[66,["drive_past"]],[7,["reverse"]]]}`)
  open_link(tab, link_from("Ann", ann))
  expect tab.texts(role(:alert)) == [
    "One trip was lost, because its entry in the logbook was damaged.",
    "2 friends' trips couldn't be read, because their saved entries were damaged.",
  ]
  play(tab, "-")
  expect tab.count(role(:alert)) == 0
  tab.reload()
  expect followers(tab) == ["Prudence", "Ann"]
}

test "a damaged entry stays where it is until there's room for its copy" {
  tab = with_ann_and_bo()
  tab.store(:unsent, "friend/66/Ann", cut_short)
  open_link(tab, "/?road=66")
  tab.set_storage_full(true)
  play(tab, "-")
  expect tab.texts(role(:alert)) == [one_friend_damaged, unsaved_warning]
  expect tab.stored(:unsent, "friend/66/Ann") == cut_short
}

test "friends outlast the loss of your whole logbook" {
  tab = with_ann_and_bo()
  tab.store(:unsent, "logbook", "damaged")
  tab.reload()
  choose(tab, "Hit the road")
  expect tab.is_visible("Exit 2") and followers(tab) == ["Prudence", "Ann", "Bo"]
}

test "an open tab puts back a friend's trip that's damaged or gone, even if it wasn't told" {
  set_time_limit(2m)
  tab = with_ann_and_bo()
  entry = tab.stored(:unsent, "friend/66/Ann") else panic("Ann wasn't saved")
  for is_heard in [true, false] {
    for text in [some(cut_short), none] {
      tab.store(:unsent, "friend/66/Ann", text, is_heard: is_heard)
      play(tab, "-")
      expect tab.stored(:unsent, "friend/66/Ann") == entry and tab.count(role(:alert)) == 0
    }
  }
}
