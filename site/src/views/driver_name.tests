// Friends' names that could spoil a screen.
import test_tabs { css }
import ../testing/examples { ann, bo, link_from }
import ../testing/tabs {
  choose, followers, open_link, open_still, reopen_road_66, send_challenge, store_friend,
}
import ../testing/windows { tight_widths }

with test_tabs

test "a name reaches a friend's page just as it was typed" {
  set_time_limit(2m)
  tab = open_still(send_challenge(reopen_road_66(ann), "Zoë & <b>"), browser: "friend")
  expect tab.is_visible("Zoë & <b> has challenged you on road 66.")
  choose(tab, "Hit the road")
  tab.reload()
  expect followers(tab) == ["Prudence", "Zoë & <b>"]
}

test "a name with line breaks reads as one line" {
  tab = reopen_road_66(bo)
  tab.resize(1280, 800)
  open_link(tab, link_from("Ann", ann))
  open_link(tab, "/?road=66&c=knsdbbrpkgmvhvfrgcbpbpbpbpbpbpbpbpbpbpgd")
  expect tab.texts(css(".races p")) == ["A B wins by 10 stars", "Ann wins by 10 stars"]
  expect tab.bounding_box(css(".races")).height < 60.0
  tab.click("Front page")
  expect tab.texts(css(".record li"))[1] == "A B: 0 won, 0 tied, 1 lost"
  lines = tab.bounding_boxes(css(".record li"))
  expect lines[1].height == lines[2].height
}

test "nothing spills out of its box with the widest name for a friend" {
  set_time_limit(3m)
  tab = reopen_road_66("PPPPPP")
  store_friend(tab, "WWWWWWWWWWWW", ann)
  choose(tab, each("Front page", "Challenge a friend"))
  boxes = css("html, main, section:not(:has(.data-table)), li, dialog, .races, .total")
  too_narrow = tight_widths.filter(width => {
    tab.resize(width, 700)
    tab.overflows_horizontally(boxes)
  })

  expect too_narrow == []
}

// Each is a valid name that's wider than a phone, whether or not it has a place to break.
const sprawling_names: List<Text> = [
  "‱‱‱‱‱ ‱‱‱‱‱‱",
  "A{"\t".repeat(10)}B",
  "क{"ा".repeat(600)}",
  "{"ᄀ".repeat(300)}가 Bo",
]

test "however wide a name is, it's one line high, and nothing spills" {
  set_time_limit(4m)
  (plan, button) =
    each(("---P", "Take the exit"), ("PPPPPP", "Challenge a friend"), ("PPPPPP", "Front page"))
  tab = reopen_road_66(plan)
  store_friend(tab, each(sprawling_names), ann)
  choose(tab, button)
  for width in [320, 1280] {
    tab.resize(width, 700)
    heights = tab.bounding_boxes(css("bdi")).map(it => it.height)
    expect heights.size >= 2 and heights.all(it => it <= 32.0)
    expect not tab.overflows_horizontally(css("html, main, .mirror ul, .mirror li, .races, .total"))
  }
}
