import test_tabs { BrowserTab, css, role, wait }
import ./driver { choose, open_still, play, start_road_66 }

with test_tabs

// The exit, the film and the score that a road opens with.
fn opening_of(tab: BrowserTab, number: Int) -> Text {
  tab.visit("/?road={number}")
  wait(2s)
  tab.texts(css(".exit-number, .film h3, .score")).join(", ")
}

test "once there's room again, the next move saves all that was unsaved" {
  set_time_limit(2m)
  first = start_road_66()
  play(first, "--P")
  first.set_storage_full(true)
  play(first, "--")
  expect first.count(role(:alert)) == 1
  first.set_storage_full(false)

  second = open_still("/?road=7")
  choose(second, "Hit the road")
  play(second, "-")
  play(first, "-P")
  warnings = first.count(role(:alert))
  expect opening_of(first, 66) == "Exit 19, 4 photos left, 13 stars"
  expect opening_of(first, 7) == "Exit 4, 6 photos left, 0 stars"
  expect warnings == 0
}
