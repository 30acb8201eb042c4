import test_tabs
import ./testing/tabs { reopen_road_66 }

with test_tabs

test "aimless clicking never breaks the page" {
  set_time_limit(3m)
  reopen_road_66(each("", "sP-PP-P--P---")).run_random_steps(40)
}
