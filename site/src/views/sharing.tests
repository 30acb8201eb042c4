import test_tabs { becomes_true, open_tab }
import ../driver { reopen_road_66 }

with test_tabs

test "the postcard is a PNG of the right size" {
  tab = reopen_road_66("sssPssss")
  tab.click("Save a postcard")
  expect becomes_true(10s, () => tab.downloads().size == 1)
  file = tab.downloads()[0]
  expect file.name == "road-66.png" and file.body[1..4] == "PNG".bytes
  expect file.body.be32(16) == 1200 and file.body.be32(20) == 1120
}

test "a challenge has the score and a link, which starts a friend at the top of the same road" {
  tab = reopen_road_66("PPPPPP")
  tab.click("Challenge a friend")
  expect tab.is_visible("Copied. Your friend will get the same road.")
  challenge = tab.copied() else panic("nothing was copied")
  expect challenge.starts_with("I scored 40 in Six Photos Left. Drive the same road: http")
  expect challenge.ends_with("/?road=66")
  expect open_tab("/?road=66", browser: "friend").is_visible("You've been sent down road 66.")
}
