import test_tabs { BrowserTab, role }
import ./testing/examples { ann, bo, link_from }
import ./testing/tabs { choose, followers, open_link, play, reopen_road_66, unsaved_warning }

with test_tabs

const one_damaged = "A friend's trip couldn't be read, because its saved entry was damaged."

fn with_ann_and_bo() -> BrowserTab {
  tab = reopen_road_66("-")
  for link in [link_from("Ann", ann), link_from("Bo", bo)] { open_link(tab, link) }

  tab
}

const cut_short = `{"road":66,"name":"Ann","outcomes":["sto`

test "damage to a friend's trip costs no other, and is told until the next move" {
  tab = with_ann_and_bo()
  tab.store(:unsent, "friend/66/Ann", cut_short)
  open_link(tab, "/?road=66")
  expect tab.is_visible("Exit 4") and followers(tab) == ["Prudence", "Bo"]
  expect tab.texts(role(:alert)) == [one_damaged]
  play(tab, "-")
  expect tab.count(role(:alert)) == 0 and tab.stored(:unsent, "logbook.unread") == cut_short
  tab.reload()
  expect tab.count(role(:alert)) == 0 and followers(tab) == ["Prudence", "Bo"]
}

test "opening a link doesn't hide the news of damage, and brings its own friend back" {
  set_time_limit(2m)
  tab = with_ann_and_bo()
  for key in ["friend/66/Ann", "friend/66/Bo"] { tab.store(:unsent, key, "damaged") }

  tab.store(:unsent, "logbook", `{"roads":[[66,["drive_past"]],[7,["reverse"]]]}`)
  open_link(tab, link_from("Ann", ann))
  expect tab.texts(role(:alert)) == [
    "One trip was lost, because its entry in the logbook was damaged.",
    "2 friends' trips couldn't be read, because their saved entries were damaged.",
  ]
  play(tab, "-")
  expect tab.count(role(:alert)) == 0
  tab.reload()
  expect followers(tab) == ["Prudence", "Ann"]
}

test "a damaged entry stays where it is until there's room for its copy" {
  tab = with_ann_and_bo()
  tab.store(:unsent, "friend/66/Ann", cut_short)
  open_link(tab, "/?road=66")
  tab.set_storage_full(true)
  play(tab, "-")
  expect tab.texts(role(:alert)) == [one_damaged, unsaved_warning]
  expect tab.stored(:unsent, "friend/66/Ann") == cut_short
}

test "friends outlast the loss of your whole logbook" {
  tab = with_ann_and_bo()
  tab.store(:unsent, "logbook", "damaged")
  tab.reload()
  choose(tab, "Hit the road")
  expect tab.is_visible("Exit 2") and followers(tab) == ["Prudence", "Ann", "Bo"]
}

test "an open tab puts back a friend's trip that's damaged or gone, even if it wasn't told" {
  set_time_limit(2m)
  tab = with_ann_and_bo()
  entry = tab.stored(:unsent, "friend/66/Ann") else panic("Ann wasn't saved")
  for is_heard in [true, false] {
    for text in [some(cut_short), none] {
      tab.store(:unsent, "friend/66/Ann", text, is_heard: is_heard)
      play(tab, "-")
      expect tab.stored(:unsent, "friend/66/Ann") == entry and tab.count(role(:alert)) == 0
    }
  }
}

test "an open tab forgets its friends if storage is cleared" {
  tab = with_ann_and_bo()
  keys = tab.stored_keys(:unsent)
  for key in each(keys, keys.reversed()) { tab.store(:unsent, key, none) }

  expect tab.count(role(:alert)) == 0
  choose(tab, "Hit the road")
  expect followers(tab) == ["Prudence"]
  expect tab.stored_keys(:unsent).map(key => key.cut('/').0) == ["logbook", "logbook.mark"]
}
