import test_tabs
import ./testing/tabs { choose, reopen_road_66, start_road_66 }

with test_tabs

test "a damaged logbook is set aside" {
  tab = start_road_66()
  tab.store(:unsent, "logbook", `{"roads":[[66,["reverse"]]]}`)
  tab.reload()
  choose(tab, "Hit the road")
  expect tab.is_visible("Exit 2")
}

test "aimless clicking never breaks the page" {
  set_time_limit(3m)
  reopen_road_66(each("", "sP-PP-P--P---")).run_random_steps(40)
}
