import test_tabs { css, open_tab, wait }

test "the page shows a blue sky over a gray road" with test_tabs {
  tab = open_tab("/")
  tab.resize(1000, 520)
  wait(100ms)
  sky = tab.color_at(css("canvas"), 500.0, 5.0)
  expect sky.b > sky.r + 50
  asphalt = tab.color_at(css("canvas"), 500.0, 515.0)
  expect asphalt.r < 110 and asphalt.b < 110
}
