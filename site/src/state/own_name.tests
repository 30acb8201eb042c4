// Which links are the player's own.
import test_tabs { css, role }
import ../testing/examples { ann, from_cy, from_di, link_from }
import ../testing/tabs { drive_road_66, open_link, reopen_road_66, send_challenge }

with test_tabs

test "your own link adds nobody, but your trip under another name does" {
  set_time_limit(2m)
  tab = reopen_road_66(ann)
  open_link(tab, send_challenge(tab, " Ann "))
  expect tab.count(css(".total")) == 3 and tab.count(css(".races")) == 0
  expect tab.count(role(:alert)) == 0 and tab.address() == "/?road=66"
  open_link(tab, link_from("Dee", ann))
  expect tab.texts(css(".races p")) == ["A dead heat with Dee"]
}

test "only the name that you last sent a challenge under is your own" {
  set_time_limit(2m)
  tab = drive_road_66("PPPPPP")
  expect [send_challenge(tab, "Cy"), send_challenge(tab, "Di")] == [from_cy, from_di]
  open_link(tab, from_di)
  expect tab.is_visible("Your album") and tab.texts(css(".races p")) == []
  expect tab.count(role(:alert)) == 0
  open_link(tab, from_cy)
  expect tab.texts(css(".races p")) == ["A dead heat with Cy"] and tab.count(role(:alert)) == 0
}

test "a name that couldn't be saved gets no warning, so your own link then adds you" {
  set_time_limit(2m)
  tab = drive_road_66("PPPPPP")
  tab.set_storage_full(true)
  expect send_challenge(tab, "Cy") == from_cy and tab.count(role(:alert)) == 0
  tab.set_storage_full(false)
  open_link(tab, from_cy)
  expect tab.texts(css(".races p")) == ["A dead heat with Cy"]
}
