// When a link brings a friend, and when it doesn't.
import test_tabs { css, role, wait }
import ../testing/examples { ann, bo, from_ann, from_bo, link_from, logbook_of }
import ../testing/tabs { choose, followers, mirror_of, open_link, open_still, play, reopen_road_66 }

with test_tabs

test "a challenger joins when you hit the road, and the mirror follows them exit by exit" {
  set_time_limit(2m)
  tab = open_still(link_from("Ann", ann))
  expect tab.texts(css(".start p")) == ["Ann has challenged you on road 66."]
  expect not tab.screen().contains("50") and tab.stored_keys(:unsent) == []
  choose(tab, "Hit the road")
  expect tab.address() == "/?road=66"
  expect mirror_of(tab) == [
    "Prudence is setting out: 6 photos left · 0 stars",
    "Ann is setting out: 6 photos left · 0 stars",
  ]
  play(tab, "-")
  expect mirror_of(tab)
    == ["Prudence drove past: 6 photos left · 0 stars", "Ann stopped: 6 photos left · 0 stars"]
  play(tab, "--P")
  at_exit_12: List<Text> = [
    "Prudence drove past: 6 photos left · 0 stars",
    "Ann took a photo: 4 photos left · 9 stars + 1 unseen",
  ]
  expect tab.is_visible("Exit 12") and mirror_of(tab) == at_exit_12
  choose(tab, "Take the exit")
  expect mirror_of(tab) == at_exit_12
  choose(tab, "Save the film")
  play(tab, "-")
  expect mirror_of(tab) == [
    "Prudence took a photo: 4 photos left · 8 stars + 1 unseen",
    "Ann took a photo: 2 photos left · 17 stars + 2 unseen",
  ]
}

test "on an undriven road, only the link that's open when you hit the road joins" {
  tab = open_still(from_ann)
  wait(2s)
  open_link(tab, from_bo)
  choose(tab, "Hit the road")
  expect followers(tab) == ["Prudence", "Bo"]
  tab.reload()
  wait(2s)
  expect followers(tab) == ["Prudence", "Bo"]
}

test "on a road that's begun, a friend joins at once in every tab, and your trip is as it was" {
  set_time_limit(2m)
  first = reopen_road_66("---Ps-")
  open_link(first, link_from("Ann", ann))
  second = open_still(link_from("Bo", bo))
  wait(2s)
  for tab in [first, second] {
    expect tab.is_visible("Exit 17") and tab.texts(css(".film h3")) == ["5 photos left"]
    expect followers(tab) == ["Prudence", "Ann", "Bo"] and tab.count(role(:alert)) == 0
    expect mirror_of(tab)[2] == "Bo took a photo: 0 photos left · 17 stars + 4 unseen"
  }

  expect first.stored(:unsent, "logbook") == logbook_of([(66, "---Ps-")])
  play(first, "P")
  expect mirror_of(second)[2] == "Bo's trip is over: 0 photos left · 17 stars + 4 unseen"
  open_link(first, "/?road=66")
  expect followers(first) == ["Prudence", "Ann", "Bo"]
  choose(first, "Front page")
  choose(first, "Hit the road")
  expect followers(first) == ["Prudence"]
}

test "a challenger joins if another tab hits the road first" {
  waiting = open_still(link_from("Ann", ann))
  other = open_still("/?road=66")
  choose(other, "Hit the road")
  expect followers(waiting) == ["Prudence", "Ann"] and followers(other) == ["Prudence", "Ann"]
}

const first_stands = "Ann's first trip stands. This link has a different one."

test "a friend's first trip stands, and the page says so until the next move" {
  tab = reopen_road_66("-")
  for _ in 0..2 { open_link(tab, link_from("Ann", ann)) }

  before = mirror_of(tab)
  expect before.size == 2 and tab.count(role(:alert)) == 0
  open_link(tab, link_from("Ann", bo))
  expect tab.texts(role(:alert)) == [first_stands] and mirror_of(tab) == before
  play(tab, "-")
  expect tab.is_focused("Drive past")
  expect tab.count(role(:alert)) == 0
    and mirror_of(tab)[1] == "Ann drove past: 6 photos left · 0 stars"
}
