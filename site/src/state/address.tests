// Addresses that name a road, name none, or have a challenge that can't be read.
import test_tabs { css, open_tab, role }
import ../testing/examples { ann, link_from }
import ../testing/tabs {
  choose, followers, open_link, open_still, play, reopen_road, start_road_66,
}

with test_tabs

test "a link with only a road starts a friend at the top of it" {
  expect open_tab("/?road=66", browser: "friend").is_visible("You've been sent down road 66.")
}

test "a link to a road that doesn't exist says so" {
  tab = open_still("/?road={each("0", "100000", "lobster", "-4")}")
  expect tab.is_visible("That link names no road, so you'll get a new one.")
  choose(tab, "Hit the road")
  expect tab.is_visible("Exit 2")
}

test "going back leaves the trip, which carries on from the same exit" {
  tab = start_road_66()
  play(tab, "--")
  tab.click("Front page")
  tab.back()
  expect tab.is_visible("Exit 7")
  tab.click("Front page")
  tab.click(css("nav a"))
  expect tab.is_visible("Exit 7")
}

const unreadable = "That challenge couldn't be read. Ask your friend to send the whole link."

test "a challenge that's cut short is said to be unreadable, and the road opens without it" {
  link = link_from("Ann", ann)
  tab = open_still(
    each(link[..link.size - 1], link[..link.size - 2], "/?road=66&c=", "/?road=66&c")
  )
  expect tab.texts(role(:alert)) == [unreadable]
  expect tab.texts(css(".start p")) == ["You've been sent down road 66."]
  choose(tab, "Hit the road")
  expect followers(tab) == ["Prudence"] and tab.count(role(:alert)) == 0
}

test "a challenge for another road, or for none, is unreadable" {
  tab = reopen_road(6, "-")
  open_link(tab, link_from("Ann", ann).replace("66", "6"))
  expect tab.texts(role(:alert)) == [unreadable] and followers(tab) == ["Prudence"]
  open_link(tab, link_from("Ann", ann).replace("66", "0"))
  expect tab.texts(role(:alert)) == [unreadable] and tab.is_visible("Hit the road")
}
