import test_tabs { BrowserTab, css, role, wait }
import ../driver {
  ann, bo, choose, cy, link_from, logbook_of, open_link, open_still, play, reopen_road_66,
  store_friend,
}

with test_tabs

// Road 66 was begun first and is at exit 9. After it come this many roads, from 101 up.
fn open_with_later_roads(count: Int) -> BrowserTab {
  tab = open_still("/")
  tab.store(
    :unsent,
    "logbook",
    logbook_of([(66, "--P")] + List.filled_by(count, i => (101 + i, ""))),
  )
  tab.reload()
  tab
}

fn roads_listed(tab: BrowserTab) -> List<Text> { tab.texts(css("nav a strong")) }

test "four trips are listed, and twenty older ones with each press, newest first" {
  set_time_limit(2m)
  tab = open_with_later_roads(24)
  choose(tab, "Hit the road")
  newest = tab.address().replace("/?road=", "Road ")
  all = [newest] + List.filled_by(24, i => "Road {124 - i}") + ["Road 66"]
  tab.click("Front page")
  expect roads_listed(tab) == all[..4]
  tab.click("Older trips")
  expect roads_listed(tab) == all[..24] and tab.is_focused(css("#trip-121"))
  tab.click("Older trips")
  expect roads_listed(tab) == all and not tab.is_visible("Older trips")
  tab.click(css("nav a:last-of-type"))
  wait(2s)
  expect tab.is_visible("Exit 9")
  tab.click("Front page")
  expect roads_listed(tab) == all[..4]
}

test "the button is there only while there are more trips" {
  (trips, presses) = each((4, 0), (5, 1), (24, 1))
  tab = open_with_later_roads(trips - 1)
  for _ in 0..presses { tab.click("Older trips") }

  expect roads_listed(tab).size == trips and not tab.is_visible("Older trips")
}

test "a long list doesn't stretch the picture" {
  tab = open_with_later_roads(50)
  tab.resize(1280, 800)
  tab.click("Older trips")
  tab.click("Older trips")
  picture = tab.bounding_box(css(".windshield"))
  expect picture.y == 0.0 and picture.height == 800.0
}

// Road 4 is a perfect 54 that Prudence ties, and road 8 is 35 to her 51.
test "the record counts each finished trip once, and leaves out anyone with nothing counted" {
  set_time_limit(2m)
  tab = open_still("/")
  tab.store(:unsent, "logbook", logbook_of([(66, cy), (4, "PP-----PPP-P"), (8, "PPPPPP")]))
  for link in [link_from("Bo", bo), link_from("Ann", ann), link_from("Ann", ann)] {
    open_link(tab, link)
  }

  open_link(tab, link_from("Dee", bo, road: 7))
  choose(tab, "Hit the road")
  play(tab, "-")
  tab.click("Front page")
  expect tab.texts(css(".record li")) == [
    "Aunt Prudence: 1 won, 1 tied, 1 lost",
    "Ann: 0 won, 0 tied, 1 lost",
    "Bo: 1 won, 0 tied, 0 lost",
  ]

  // A friend's record is over all the roads that are shared with them.
  store_friend(tab, "Bo", "PPPPPP", road: 8)
  store_friend(tab, "Bo", "PPPPPP", road: 4)
  expect tab.texts(css(".record li"))[2] == "Bo: 2 won, 1 tied, 0 lost"
}

test "with no trip finished there's no record, and a logbook with no friends has lost nothing" {
  tab = reopen_road_66("--P")
  tab.click("Front page")
  expect tab.is_visible("Your latest trips") and not tab.is_visible("Your record")
  expect tab.count(role(:alert)) == 0
  tab.store(:unsent, "logbook", logbook_of([(66, "--PPPPPP")]))
  expect tab.is_visible("Your record")
}
