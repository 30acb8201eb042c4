import test_tabs { BrowserTab, css, role, wait }
import ../testing/examples { ann, link_from }
import ../testing/tabs {
  choose, open_still, open_with, play, reopen_road_66, start_road_66, unsaved_warning,
}
import ../testing/windows { all_windows, roomy_windows }

with test_tabs

test "the warning about saving is clear of both choices" {
  tab = start_road_66()
  tab.resize(1280, 800)
  tab.set_storage_full(true)
  play(tab, "-")
  warning = tab.bounding_box(role(:alert))
  expect not warning.overlaps(tab.bounding_box("Drive past"))
  expect not warning.overlaps(tab.bounding_box("Take the exit"))
}

test "the warning says what a reload would cost, and goes once the moves are saved" {
  tab = start_road_66()
  tab.set_storage_full(true)
  play(tab, "-")
  expect tab.texts(role(:alert)) == [unsaved_warning]
  tab.set_storage_full(false)
  tab.press("left")
  expect tab.count(role(:alert)) == 0
}

test "with the warning on, both choices still show without scrolling" {
  tab = reopen_road_66("ssP--------")
  tab.set_storage_full(true)
  play(tab, "-")
  for (width, height) in roomy_windows {
    tab.resize(width, height)
    choices = tab.bounding_box(css(".choices"))
    expect tab.bounding_box(role(:alert)).y == 0.0 and choices.y + choices.height <= F64(height)
  }
}

test "on a small phone, the front page opens with the news of a loss in view" {
  tab = open_with(`{"roads":[[8,[]],[7,["reverse"]]]}`)
  tab.resize(340, 560)
  tab.visit(each("/", "/?road=7"))
  wait(1s)
  expect tab.bounding_box(role(:alert)).y == 0.0
}

test "on a small phone, the front page opens with the challenger, or the news of a bad link, in view" {
  link = link_from("Ann", ann)
  (address, news) = each((link, css(".challenger")), ("{link}b", role(:alert)))
  tab = open_still("/")
  tab.resize(340, 560)
  tab.visit(address)
  wait(1s)
  shown = tab.bounding_box(news)
  expect shown.y >= 0.0 and shown.y + shown.height <= 560.0
}

test "the keys drive under a notice, though nothing has the focus" {
  tab = open_with(`{"roads":[[66,["drive_past"]],[7,["reverse"]]]}`, address: "/?road=66")
  wait(1s)
  expect tab.count(role(:alert)) == 1
  tab.press("left")
  wait(2s)
  expect tab.is_visible("Exit 7")
}

// Returns the windows in which an alert lies over the screen, or runs off the side.
fn windows_with_a_clash(tab: BrowserTab) -> List<(Int, Int)> {
  all_windows.filter(((width, height)) => {
    tab.resize(width, height)
    screen = tab.bounding_box(css("main"))
    tab.bounding_boxes(role(:alert)).any(it => it.overlaps(screen) or it.x + it.width > F64(width))
  })
}

// Muting is the one other thing that's saved.
test "whatever can't be saved, no alert covers any part of any screen, at any size" {
  set_time_limit(3m)
  (plan, buttons, alerts) = each(
    ("--", "Drive past", 1),
    ("--", "Take the exit", 1),
    ("--", "Drive past, Front page", 1),
    ("PPPPP", "Take the exit, Take the photo", 1),
    ("--", "Turn sound off", 0),
  )
  tab = reopen_road_66(plan)
  tab.set_storage_full(true)
  for button in buttons.split_text(", ") { choose(tab, button) }

  expect tab.count(role(:alert)) == alerts
  if alerts > 0 { expect windows_with_a_clash(tab) == [] }
}
