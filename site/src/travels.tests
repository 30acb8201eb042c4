import test_tabs { BrowserTab, css, role, wait }
import ./driver { choose, logbook_of, open_still, play, reopen_road_66, start_road_66 }

with test_tabs

// The exit, the film and the score that a road opens with.
fn opening_of(tab: BrowserTab, number: Int) -> Text {
  tab.visit("/?road={number}")
  wait(2s)
  tab.texts(css(".exit-number, .film h3, .score")).join(", ")
}

test "once there's room again, the next move saves all that was unsaved" {
  set_time_limit(2m)
  first = start_road_66()
  play(first, "--P")
  first.set_storage_full(true)
  play(first, "--")
  expect first.count(role(:alert)) == 1
  first.set_storage_full(false)

  second = open_still("/?road=7")
  choose(second, "Hit the road")
  play(second, "-")
  play(first, "-P")
  warnings = first.count(role(:alert))
  expect opening_of(first, 66) == "Exit 19, 4 photos left, 13 stars"
  expect opening_of(first, 7) == "Exit 4, 6 photos left, 0 stars"
  expect warnings == 0
}

// Road 66 is saved as "P", and this tab has two moves on it that aren't. Each row has what another
// tab then saves, and what's saved once this one has driven past one more exit.
test "whatever another tab has saved, it's kept, and so is all that doesn't clash with it" {
  set_time_limit(3m)
  (theirs, expected) = each(
    (logbook_of([(66, "P")]), logbook_of([(66, "P---")])),
    (logbook_of([(66, "P"), (7, "s")]), logbook_of([(66, "P---"), (7, "s")])),
    (logbook_of([(66, "P-")]), logbook_of([(66, "P--")])),
    (logbook_of([(66, "Ps")]), logbook_of([(66, "Ps-")])),
    (logbook_of([(66, "P---P"), (7, "")]), logbook_of([(66, "P---P-"), (7, "")])),
  )
  tab = reopen_road_66("P")
  tab.set_storage_full(true)
  play(tab, "--")
  tab.set_storage_full(false)
  tab.store(:unsent, "logbook", theirs)
  wait(2s)
  play(tab, "-")
  expect tab.stored(:unsent, "logbook") == expected
  expect tab.count(role(:alert)) == 0
}
