import test_tabs { BrowserTab, css, role, wait }
import ./testing/examples { ann, bo, from_ann, from_bo, from_cy, from_di, link_from, logbook_of }
import ./testing/tabs { choose, drive_road_66, followers, mirror_of, open_link, open_still, open_with, play, reopen_road, reopen_road_66, send_challenge, unsaved_warning }

with test_tabs

const unreadable = "That challenge couldn't be read. Ask your friend to send the whole link."
const first_stands = "Ann's first trip stands. This link has a different one."

test "a challenger joins when you hit the road, and the mirror follows them exit by exit" {
  set_time_limit(2m)
  tab = open_still(link_from("Ann", ann))
  expect tab.texts(css(".start p")) == ["Ann has challenged you on road 66."]
  expect not tab.screen().contains("50") and tab.stored_keys(:unsent) == []
  choose(tab, "Hit the road")
  expect tab.address() == "/?road=66"
  expect mirror_of(tab) == [
    "Prudence is setting out: 6 photos left · 0 stars",
    "Ann is setting out: 6 photos left · 0 stars",
  ]
  play(tab, "-")
  expect mirror_of(tab)
    == ["Prudence drove past: 6 photos left · 0 stars", "Ann stopped: 6 photos left · 0 stars"]
  play(tab, "--P")
  at_exit_12: List<Text> = [
    "Prudence drove past: 6 photos left · 0 stars",
    "Ann took a photo: 4 photos left · 9 stars + 1 unseen",
  ]
  expect tab.is_visible("Exit 12") and mirror_of(tab) == at_exit_12
  choose(tab, "Take the exit")
  expect mirror_of(tab) == at_exit_12
  choose(tab, "Save the film")
  play(tab, "-")
  expect mirror_of(tab) == [
    "Prudence took a photo: 4 photos left · 8 stars + 1 unseen",
    "Ann took a photo: 2 photos left · 17 stars + 2 unseen",
  ]
}

test "on a road that's begun, a friend joins at once in every tab, and your trip is as it was" {
  set_time_limit(2m)
  first = reopen_road_66("---Ps-")
  open_link(first, link_from("Ann", ann))
  second = open_still(link_from("Bo", bo))
  wait(2s)
  for tab in [first, second] {
    expect tab.is_visible("Exit 17") and tab.texts(css(".film h3")) == ["5 photos left"]
    expect followers(tab) == ["Prudence", "Ann", "Bo"] and tab.count(role(:alert)) == 0
    expect mirror_of(tab)[2] == "Bo took a photo: 0 photos left · 17 stars + 4 unseen"
  }

  expect first.stored(:unsent, "logbook") == logbook_of([(66, "---Ps-")])
  play(first, "P")
  expect mirror_of(second)[2] == "Bo's trip is over: 0 photos left · 17 stars + 4 unseen"
  open_link(first, "/?road=66")
  expect followers(first) == ["Prudence", "Ann", "Bo"]
  choose(first, "Front page")
  choose(first, "Hit the road")
  expect followers(first) == ["Prudence"]
}

test "a challenger joins if another tab hits the road first" {
  waiting = open_still(link_from("Ann", ann))
  other = open_still("/?road=66")
  choose(other, "Hit the road")
  expect followers(waiting) == ["Prudence", "Ann"] and followers(other) == ["Prudence", "Ann"]
}

test "a friend's first trip stands, and the page says so until the next move" {
  tab = reopen_road_66("-")
  for _ in 0..2 { open_link(tab, link_from("Ann", ann)) }

  before = mirror_of(tab)
  expect before.size == 2 and tab.count(role(:alert)) == 0
  open_link(tab, link_from("Ann", bo))
  expect tab.texts(role(:alert)) == [first_stands] and mirror_of(tab) == before
  play(tab, "-")
  expect tab.is_focused("Drive past")
  expect tab.count(role(:alert)) == 0
    and mirror_of(tab)[1] == "Ann drove past: 6 photos left · 0 stars"
}

test "a challenge that's cut short is said to be unreadable, and the road opens without it" {
  link = link_from("Ann", ann)
  tab = open_still(
    each(link[..link.size - 1], link[..link.size - 2], "/?road=66&c=", "/?road=66&c")
  )
  expect tab.texts(role(:alert)) == [unreadable]
  expect tab.texts(css(".start p")) == ["You've been sent down road 66."]
  choose(tab, "Hit the road")
  expect followers(tab) == ["Prudence"] and tab.count(role(:alert)) == 0
}

test "a challenge for another road, or for none, is unreadable" {
  tab = reopen_road(6, "-")
  open_link(tab, link_from("Ann", ann).replace("66", "6"))
  expect tab.texts(role(:alert)) == [unreadable] and followers(tab) == ["Prudence"]
  open_link(tab, link_from("Ann", ann).replace("66", "0"))
  expect tab.texts(role(:alert)) == [unreadable] and tab.is_visible("Hit the road")
}

test "with storage full a friend still joins, and is saved by the next move once there's room" {
  set_time_limit(2m)
  tab = open_with(`{"roads":[[66,["drive_past","drive_past","pull_in","take_photo"]]]}`)
  open_link(tab, "/?road=66")
  expect tab.is_visible("Exit 9") and tab.texts(css(".film h3")) == ["5 photos left"]
  expect followers(tab) == ["Prudence"] and tab.count(role(:alert)) == 0
  tab.set_storage_full(true)
  open_link(tab, link_from("Ann", ann))
  expect followers(tab) == ["Prudence", "Ann"] and tab.texts(role(:alert)) == [unsaved_warning]
  expect tab.address() == link_from("Ann", ann)
  tab.set_storage_full(false)
  play(tab, "-")
  expect tab.count(role(:alert)) == 0 and tab.address() == "/?road=66"
  tab.reload()
  expect tab.is_visible("Exit 12") and followers(tab) == ["Prudence", "Ann"]
}

test "tabs that took up challenges with storage full keep each other's, and a saved trip stands" {
  set_time_limit(2m)
  reopen_road_66("-").set_storage_full(true)
  tabs =
    [link_from("Ann", ann), link_from("Bo", bo), link_from("Ann", bo)].map(it => open_still(it))
  wait(2s)
  tabs[0].set_storage_full(false)
  for tab in tabs { play(tab, "-") }

  for tab in tabs {
    expect mirror_of(tab)[1..] == [
      "Ann took a photo: 4 photos left · 0 stars + 2 unseen",
      "Bo took a photo: 2 photos left · 0 stars + 4 unseen",
    ]
    expect tab.count(role(:alert)) == 0
  }
}

const one_damaged = "A friend's trip couldn't be read, because its saved entry was damaged."

fn with_ann_and_bo() -> BrowserTab {
  tab = reopen_road_66("-")
  for link in [link_from("Ann", ann), link_from("Bo", bo)] { open_link(tab, link) }

  tab
}

const cut_short = `{"road":66,"name":"Ann","outcomes":["sto`

test "damage to a friend's trip costs no other, and is told until the next move" {
  tab = with_ann_and_bo()
  tab.store(:unsent, "friend/66/Ann", cut_short)
  open_link(tab, "/?road=66")
  expect tab.is_visible("Exit 4") and followers(tab) == ["Prudence", "Bo"]
  expect tab.texts(role(:alert)) == [one_damaged]
  play(tab, "-")
  expect tab.count(role(:alert)) == 0 and tab.stored(:unsent, "logbook.unread") == cut_short
  tab.reload()
  expect tab.count(role(:alert)) == 0 and followers(tab) == ["Prudence", "Bo"]
}

test "opening a link doesn't hide the news of damage, and brings its own friend back" {
  set_time_limit(2m)
  tab = with_ann_and_bo()
  for key in ["friend/66/Ann", "friend/66/Bo"] { tab.store(:unsent, key, "damaged") }

  tab.store(:unsent, "logbook", `{"roads":[[66,["drive_past"]],[7,["reverse"]]]}`)
  open_link(tab, link_from("Ann", ann))
  expect tab.texts(role(:alert)) == [
    "One trip was lost, because its entry in the logbook was damaged.",
    "2 friends' trips couldn't be read, because their saved entries were damaged.",
  ]
  play(tab, "-")
  expect tab.count(role(:alert)) == 0
  tab.reload()
  expect followers(tab) == ["Prudence", "Ann"]
}

test "a damaged entry stays where it is until there's room for its copy" {
  tab = with_ann_and_bo()
  tab.store(:unsent, "friend/66/Ann", cut_short)
  open_link(tab, "/?road=66")
  tab.set_storage_full(true)
  play(tab, "-")
  expect tab.texts(role(:alert)) == [one_damaged, unsaved_warning]
  expect tab.stored(:unsent, "friend/66/Ann") == cut_short
}

test "friends outlast the loss of your whole logbook" {
  tab = with_ann_and_bo()
  tab.store(:unsent, "logbook", "damaged")
  tab.reload()
  choose(tab, "Hit the road")
  expect tab.is_visible("Exit 2") and followers(tab) == ["Prudence", "Ann", "Bo"]
}

test "an open tab puts back a friend's trip that's damaged or gone, even if it wasn't told" {
  set_time_limit(2m)
  tab = with_ann_and_bo()
  entry = tab.stored(:unsent, "friend/66/Ann") else panic("Ann wasn't saved")
  for is_heard in [true, false] {
    for text in [some(cut_short), none] {
      tab.store(:unsent, "friend/66/Ann", text, is_heard: is_heard)
      play(tab, "-")
      expect tab.stored(:unsent, "friend/66/Ann") == entry and tab.count(role(:alert)) == 0
    }
  }
}

test "an open tab forgets its friends if storage is cleared" {
  tab = with_ann_and_bo()
  keys = tab.stored_keys(:unsent)
  for key in each(keys, keys.reversed()) { tab.store(:unsent, key, none) }

  expect tab.count(role(:alert)) == 0
  choose(tab, "Hit the road")
  expect followers(tab) == ["Prudence"]
  expect tab.stored_keys(:unsent).map(key => key.cut('/').0) == ["logbook", "logbook.mark"]
}

test "only the name that you last sent a challenge under is your own" {
  set_time_limit(2m)
  tab = drive_road_66("PPPPPP")
  expect [send_challenge(tab, "Cy"), send_challenge(tab, "Di")] == [from_cy, from_di]
  open_link(tab, from_di)
  expect tab.is_visible("Your album") and tab.texts(css(".races p")) == []
  expect tab.count(role(:alert)) == 0
  open_link(tab, from_cy)
  expect tab.texts(css(".races p")) == ["A dead heat with Cy"] and tab.count(role(:alert)) == 0
}

test "on an undriven road, only the link that's open when you hit the road joins" {
  tab = open_still(from_ann)
  wait(2s)
  open_link(tab, from_bo)
  choose(tab, "Hit the road")
  expect followers(tab) == ["Prudence", "Bo"]
  tab.reload()
  wait(2s)
  expect followers(tab) == ["Prudence", "Bo"]
}

test "a name that couldn't be saved gets no warning, so your own link then adds you" {
  set_time_limit(2m)
  tab = drive_road_66("PPPPPP")
  tab.set_storage_full(true)
  expect send_challenge(tab, "Cy") == from_cy and tab.count(role(:alert)) == 0
  tab.set_storage_full(false)
  open_link(tab, from_cy)
  expect tab.texts(css(".races p")) == ["A dead heat with Cy"]
}
