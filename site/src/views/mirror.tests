import test_tabs { BrowserTab, css, wait }
import ../testing/examples { ann }
import ../testing/tabs {
  choose, mirror_of, play, reopen_road, reopen_road_66, start_road_66, store_friend,
}
import ../testing/windows { roomy_windows }

with test_tabs

test "the mirror has what Prudence did at the last exit, her film, and the stars that you've seen" {
  set_time_limit(2m)
  tab = start_road_66()
  expect mirror_of(tab) == ["Prudence is setting out: 6 photos left · 0 stars"]
  play(tab, "-")
  expect mirror_of(tab) == ["Prudence drove past: 6 photos left · 0 stars"]
  play(tab, "-")
  expect mirror_of(tab) == ["Prudence stopped: 6 photos left · 0 stars"]
  play(tab, "-P")

  // She photographs exit 12, which isn't told until the car has left it.
  choose(tab, "Take the exit")
  expect mirror_of(tab) == ["Prudence drove past: 6 photos left · 0 stars"]
  choose(tab, "Save the film")
  expect mirror_of(tab) == ["Prudence took a photo: 5 photos left · 8 stars"]
  play(tab, "-")
  expect mirror_of(tab) == ["Prudence took a photo: 4 photos left · 8 stars + 1 unseen"]
}

test "the rules explain the mirror" {
  tab = reopen_road_66("-")
  tab.click("Rules")
  expect tab.has_text(css("dialog"), "it tells only of exits that you've left behind")
}

fn with_friends(plan: Str, names: [Text]) -> BrowserTab {
  tab = reopen_road_66(plan)
  for name in names { store_friend(tab, name, ann) }

  wait(1s)
  tab
}

const four: List<Text> = ["Ann", "Bartholomeww", "WWWWWWWWWWWW", "Zoë & <b>"]

test "each driver has a car of their own color" {
  tab = with_friends("-", four)
  paints = List.filled_by(
    5,
    i => tab.attribute(css(".mirror li:nth-child({i + 1}) .paint"), "fill") else "",
  )
  expect Set.of(paints).size == 5 and paints.all(it => it.starts_with("hsl("))
}

test "the clues take nothing from the mirror" {
  alone = reopen_road(66, "-", browser: "alone")
  expect with_friends("-", four).texts(css(".clue, .notebook li"))
    == alone.texts(css(".clue, .notebook li"))
}

test "with any number of friends, the mirror covers nothing, and the choices show without scrolling" {
  set_time_limit(3m)
  names = each(four, List.filled_by(40, i => "Friend {i}"))
  tab = with_friends("---Ps", names)
  tab.set_storage_full(true)
  play(tab, "-")
  for (width, height) in roomy_windows {
    tab.resize(width, height)
    mirror = tab.bounding_box(css(".mirror"))
    (stage, dashboard) = (tab.bounding_box(css(".stage")), tab.bounding_box(css(".dashboard")))
    (clues, choices) = (tab.bounding_box(css(".clues")), tab.bounding_box(css(".choices")))
    expect not mirror.overlaps(stage) and not mirror.overlaps(dashboard)
    expect clues.y >= 0.0 and choices.y + choices.height <= F64(height)
    expect not tab.overflows_horizontally(css("html, .mirror ul, .mirror li"))

    // Four friends are all in view, whatever their names.
    if names.size == 4 {
      last = tab.bounding_box(css(".mirror li:last-child"))
      expect last.y + last.height <= mirror.y + mirror.height - 4.0
    }
  }
}
