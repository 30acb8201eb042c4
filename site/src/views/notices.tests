import test_tabs { role }
import ../driver { play, start_road_66 }

with test_tabs

test "the warning about saving is clear of both choices" {
  tab = start_road_66()
  tab.resize(1280, 800)
  tab.set_storage_full(true)
  play(tab, "-")
  warning = tab.bounding_box(role(:alert))
  expect not warning.overlaps(tab.bounding_box("Drive past"))
  expect not warning.overlaps(tab.bounding_box("Take the exit"))
}
