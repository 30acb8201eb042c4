// Whether the screens fit their window. The scripts in test/ try larger fonts too.
import test_tabs { css, wait }
import ../testing/tabs { choose, reopen_road_66 }
import ../testing/windows { roomy_windows, tight_widths }

with test_tabs

test "on any screen, the clues and both choices show without scrolling" {
  set_time_limit(2m)
  tab = reopen_road_66("ssP---------")
  for (width, height) in roomy_windows {
    tab.resize(width, height)
    expect not tab.overflows_horizontally(css("html"))
    (clues, choices) = (tab.bounding_box(css(".clues")), tab.bounding_box(css(".choices")))
    expect not clues.overlaps(choices) and choices.y + choices.height <= F64(height)
  }
}

test "on a small phone, the button for the photo is all on the screen" {
  tab = reopen_road_66("-")
  choose(tab, "Take the exit")
  tab.resize(340, 640)
  shutter = tab.bounding_box("Take the photo")
  expect shutter.x + shutter.width <= 340.0
}

test "the front page and the album fit the width of any screen" {
  set_time_limit(2m)
  tab = reopen_road_66("PPPPPP")
  if each(false, true) { tab.click("Front page") }
  for (width, height) in roomy_windows {
    tab.resize(width, height)
    expect not tab.overflows_horizontally(css("html"))
  }
}

// This tries the front page, the highway under the rules, the first stop, a 10, and the album.
test "nothing spills out of its box, in any layout" {
  set_time_limit(3m)
  (plan, button) = each(
    ("", "Front page"),
    ("--PPPP", "Rules"),
    ("", "Take the exit"),
    ("--PPPP---P----", "Take the exit"),
    ("PPPPPP", "Every exit, as a table"),
  )
  tab = reopen_road_66(plan)
  wait(1s)
  choose(tab, button)

  // Stet's table reaches into the page's margin on purpose, and scrolls within itself.
  boxes = css("html, main, section:not(:has(.data-table)), header, li, button, dialog, .visor")
  var too_narrow = List<(Int, Int)>()
  for height in [400, 700] {
    for width in tight_widths {
      tab.resize(width, height)
      if tab.overflows_horizontally(boxes) { too_narrow.push((width, height)) }
    }
  }

  expect too_narrow == []
}
