import test_tabs { css }
import ../driver { choose, mirror_of, play, reopen_road_66, start_road_66 }

with test_tabs

test "the mirror has what Prudence did at the last exit, her film, and the stars that you've seen" {
  set_time_limit(2m)
  tab = start_road_66()
  expect mirror_of(tab) == ["Prudence is setting out: 6 photos left · 0 stars"]
  play(tab, "-")
  expect mirror_of(tab) == ["Prudence drove past: 6 photos left · 0 stars"]
  play(tab, "-")
  expect mirror_of(tab) == ["Prudence stopped: 6 photos left · 0 stars"]
  play(tab, "-P")

  // She photographs exit 12, which isn't told until the car has left it.
  choose(tab, "Take the exit")
  expect mirror_of(tab) == ["Prudence drove past: 6 photos left · 0 stars"]
  choose(tab, "Save the film")
  expect mirror_of(tab) == ["Prudence took a photo: 5 photos left · 8 stars"]
  play(tab, "-")
  expect mirror_of(tab) == ["Prudence took a photo: 4 photos left · 8 stars + 1 unseen"]
}

test "the rules explain the mirror" {
  tab = reopen_road_66("-")
  tab.click("Rules")
  expect tab.has_text(css("dialog"), "it tells only of exits that you've left behind")
}
