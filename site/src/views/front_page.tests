import test_tabs { BrowserTab, css, role, wait }
import ../testing/examples { ann, bo, from_flo, hal, link_from, logbook_of }
import ../testing/tabs {
  choose, open_link, open_still, open_with, play, reopen_road_66, roads_listed, store_friend,
}

with test_tabs

// Road 66 was begun first and is at exit 9. After it come this many roads, from 101 up.
fn later_roads(count: Int) -> Text {
  logbook_of([(66, "--P")] + List.filled_by(count, i => (101 + i, "")))
}

test "four trips are listed, and twenty older ones with each press, newest first" {
  set_time_limit(2m)
  tab = open_with(later_roads(24))
  choose(tab, "Hit the road")
  newest = tab.address().replace("/?road=", "Road ")
  all = [newest] + List.filled_by(24, i => "Road {124 - i}") + ["Road 66"]
  tab.click("Front page")
  expect roads_listed(tab) == all[..4]
  tab.click("Older trips")
  expect roads_listed(tab) == all[..24] and tab.is_focused(css("#trip-121"))
  tab.click("Older trips")
  expect roads_listed(tab) == all and not tab.is_visible("Older trips")
  tab.click(css("nav a:last-of-type"))
  wait(2s)
  expect tab.is_visible("Exit 9")
  tab.click("Front page")
  expect roads_listed(tab) == all[..4]
}

test "the button is there only while there are more trips" {
  (trips, presses) = each((4, 0), (5, 1), (24, 1))
  tab = open_with(later_roads(trips - 1))
  for _ in 0..presses { tab.click("Older trips") }

  expect roads_listed(tab).size == trips and not tab.is_visible("Older trips")
}

test "a long list doesn't stretch the picture" {
  tab = open_with(later_roads(50))
  tab.resize(1280, 800)
  tab.click("Older trips")
  tab.click("Older trips")
  picture = tab.bounding_box(css(".windshield"))
  expect picture.y == 0.0 and picture.height == 800.0
}

// Road 4 is a perfect 54 that Prudence ties, and road 8 is 35 to her 51.
test "the record counts each finished trip once, and leaves out anyone with nothing counted" {
  set_time_limit(2m)
  tab = open_with(logbook_of([(66, hal), (4, "PP-----PPP-P"), (8, "PPPPPP")]))
  for link in [link_from("Bo", bo), link_from("Ann", ann), link_from("Ann", ann)] {
    open_link(tab, link)
  }

  open_link(tab, link_from("Dee", bo, road: 7))
  choose(tab, "Hit the road")
  play(tab, "-")
  tab.click("Front page")
  expect tab.texts(css(".record li")) == [
    "Aunt Prudence: 1 won, 1 tied, 1 lost",
    "Ann: 0 won, 0 tied, 1 lost",
    "Bo: 1 won, 0 tied, 0 lost",
  ]

  // A friend's record is over all the roads that are shared with them.
  store_friend(tab, "Bo", "PPPPPP", road: 8)
  store_friend(tab, "Bo", "PPPPPP", road: 4)
  expect tab.texts(css(".record li"))[2] == "Bo: 2 won, 1 tied, 0 lost"
}

test "with no trip finished there's no record, and a logbook with no friends has lost nothing" {
  tab = reopen_road_66("--P")
  tab.click("Front page")
  expect tab.is_visible("Your latest trips") and not tab.is_visible("Your record")
  expect tab.count(role(:alert)) == 0
  tab.store(:unsent, "logbook", logbook_of([(66, "--PPPPPP")]))
  expect tab.is_visible("Your record")
}

// Like Ann's, this trip on road 66 is worth 50 stars.
const zoe = "---P-PP-PP----P"

// Opens each of these links on road 66, where the player has 48 stars, and then the front page.
fn front_page_after(links: [Text]) -> BrowserTab {
  tab = reopen_road_66(hal)
  take_up(tab, links)
  tab
}

fn take_up(tab: BrowserTab, links: [Text]) {
  for link in links { open_link(tab, link) }

  tab.click("Front page")
}

fn top_lines(tab: BrowserTab) -> List<Text> { tab.texts(css("nav a small")) }

fn lines_of(tab: BrowserTab, road: Int) -> List<Text> {
  tab.texts(css("#trip-{road} span, #trip-{road} small"))
}

test "a road's top friend is part of its link, and keeps up with another tab" {
  set_time_limit(2m)
  tab = front_page_after([])
  expect lines_of(tab, 66) == ["48 stars to Prudence's 45"]
  take_up(tab, [link_from("Bo", bo)])
  expect lines_of(tab, 66) == ["48 stars to Prudence's 45", "Top friend: Bo, with 40 stars"]
  _ = open_still(link_from("Ann", ann))
  wait(2s)
  expect lines_of(tab, 66) == ["48 stars to Prudence's 45", "Top friend: Ann, with 50 stars"]
  tab.click(css("nav small"))
  expect tab.address() == "/?road=66"
  expect tab.texts(css(".total h2"))[..4] == ["Your album", "Aunt Prudence", "Ann", "Bo"]
  expect tab.texts(css(".total strong"))[..4] == ["48 stars", "45 stars", "50 stars", "40 stars"]
}

test "two friends who tie are named in order, and more are counted" {
  set_time_limit(2m)
  tab = front_page_after([link_from("Zoë", zoe), link_from("Bo", bo), link_from("Ann", ann)])
  expect top_lines(tab) == ["Top friends: Ann and Zoë, with 50 stars"]
  take_up(tab, [link_from("abe", zoe)])
  expect top_lines(tab) == ["Top friends: abe and 2 others, with 50 stars"]
}

test "a friend can be top with no stars, or with one" {
  set_time_limit(2m)
  tab = front_page_after([link_from("Dee", "----------------")])
  expect top_lines(tab) == ["Top friend: Dee, with 0 stars"]
  take_up(tab, [link_from("Eve", "-------P--------")])
  expect top_lines(tab) == ["Top friend: Eve, with 1 star"]
}

test "a top friend's first trip stands" {
  set_time_limit(2m)
  tab = front_page_after([link_from("Bo", bo), link_from("Bo", ann)])
  expect top_lines(tab) == ["Top friend: Bo, with 40 stars"]
}

fn all_stored(tab: BrowserTab) -> List<(Text, Text?)> {
  tab.stored_keys(:unsent).map(key => (key, tab.stored(:unsent, key)))
}

test "each road has its own top friend, older ones too, and looking changes no trip" {
  set_time_limit(2m)
  tab = front_page_after([link_from("Ann", ann), link_from("Bo", bo)])
  tab.store(:unsent, "logbook", logbook_of([(66, hal), (8, bo), (1, bo), (2, bo), (3, bo)]))
  open_link(tab, link_from("Bo", "----------PPPPPP", road: 8))
  before = all_stored(tab)
  tab.click("Front page")
  expect roads_listed(tab) == ["Road 3", "Road 2", "Road 1", "Road 8"] and top_lines(tab).size == 1
  expect lines_of(tab, 8) == ["35 stars to Prudence's 51", "Top friend: Bo, with 36 stars"]
  tab.click("Older trips")
  expect lines_of(tab, 66) == ["48 stars to Prudence's 45", "Top friend: Ann, with 50 stars"]
  expect all_stored(tab) == before and tab.count(role(:alert)) == 0
}

test "a road that's under way has no top friend until the trip is over" {
  set_time_limit(2m)
  tab = reopen_road_66(hal[..each(0, hal.size - 1)])
  take_up(tab, [link_from("Ann", ann)])
  expect lines_of(tab, 66) is [only] and only.starts_with("Under way")
  tab.store(:unsent, "logbook", logbook_of([(66, hal)]))
  expect lines_of(tab, 66) == ["48 stars to Prudence's 45", "Top friend: Ann, with 50 stars"]
}

test "a friend who couldn't be saved can be top, since the album has them too" {
  set_time_limit(2m)
  tab = front_page_after([link_from("Bo", bo)])
  tab.set_storage_full(true)
  take_up(tab, [link_from("Ann", ann)])
  expect top_lines(tab) == ["Top friend: Ann, with 50 stars"]
}

test "on a narrow screen the top friends wrap below the first line, and nothing is cut off" {
  set_time_limit(2m)
  wide = each("WWWWWWWWWWWW", "W‱‱‱‱‱‱‱‱‱‱‱")
  tab = front_page_after([link_from(wide, ann), link_from("Zoë & <b>", ann)])
  tab.resize(320, 640)
  expect top_lines(tab) == ["Top friends: {wide} and Zoë & <b>, with 50 stars"]
  (first, second) = (tab.bounding_box(css(".first-line")), tab.bounding_box(css("nav small")))
  expect second.y >= first.y + first.height and second.height > first.height
  expect second.x >= 0.0 and second.x + second.width <= 320.0
  expect not tab.overflows_horizontally(css("html, nav a, nav small"))
}

test "two perfect albums are a tie, in the album and in the record" {
  set_time_limit(3m)
  tab = open_still(from_flo)
  choose(tab, "Hit the road")
  play(tab, "--PPPP---P----P")
  wait(2s)
  expect tab.texts(css("h1, .races p")) == ["A perfect album!", "A dead heat with Flo"]
  tab.click("Front page")
  expect top_lines(tab) == ["Top friend: Flo, with 53 stars"]
  expect tab.texts(css(".record li"))
    == ["Aunt Prudence: 1 won, 0 tied, 0 lost", "Flo: 0 won, 1 tied, 0 lost"]
}
