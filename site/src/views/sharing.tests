import test_tabs { BrowserTab, TestColor, becomes_true, css, role }
import ../art/drawing { scatter }
import ../testing/examples { ann, link_from }
import ../testing/picture { Picture, read_png }
import ../testing/tabs { drive_road_66, reopen_road_66, send_challenge }

with test_tabs

test "the postcard is a PNG of the right size" {
  tab = reopen_road_66("sssPssss")
  tab.click("Save a postcard")
  expect becomes_true(10s, () => tab.downloads().size == 1)
  file = tab.downloads()[0]
  expect file.name == "road-66.png" and file.body[1..4] == "PNG".bytes
  expect file.body.be32(16) == 1200 and file.body.be32(20) == 1120
}

fn save_postcard(tab: BrowserTab) -> Picture {
  tab.click("Save a postcard")
  expect becomes_true(10s, () => tab.downloads().size == 1)
  read_png(tab.downloads()[0].body)
}

// A grid over the part of a photo where its attraction stands, in fractions of the photo's side.
const grid: List<(F64, F64)> =
  List.filled_by(36, i => (0.3 + 0.08 * F64(i % 6), 0.35 + 0.09 * F64(i / 6)))

// The postcard has two rows of three prints, which are 300 pixels wide and a little askew.
fn colors_on_postcard(card: Picture, slot: Int) -> List<TestColor> {
  tilt = (scatter(slot, 31) - 0.5) * 0.09
  grid.map(((across, down)) => {
    (x, y) = (300.0 * across - 150.0, 300.0 * down - 175.0)
    card.color_at(
      230.0 + 370.0 * F64(slot % 3) + x * tilt.cos() - y * tilt.sin(),
      335.0 + 410.0 * F64(slot / 3) + x * tilt.sin() + y * tilt.cos(),
    )
  })
}

fn colors_in_album(tab: BrowserTab, slot: Int) -> List<TestColor> {
  print = css(".prints li:nth-child({slot + 1}) canvas")
  side = tab.bounding_box(print).width
  grid.map(((across, down)) => tab.color_at(print, side * across, side * down))
}

// The two are drawn at different sizes, so up to a quarter of the points cross an outline.
fn is_same_photo(a: [TestColor], b: [TestColor]) -> Bool {
  gaps = List.filled_by(
    a.size,
    i => (a[i].r - b[i].r).abs() + (a[i].g - b[i].g).abs() + (a[i].b - b[i].b).abs(),
  )
  gaps.count(gap => gap < 30) >= 20
}

// Neither of the other drivers has these photos in this order.
test "the postcard has the photos of your own album, in order" {
  set_time_limit(2m)
  tab = reopen_road_66("sP-PP-P--P----P")
  card = save_postcard(tab)
  album = List.filled_by(6, slot => colors_in_album(tab, slot))
  for slot in 0..6 {
    printed = colors_on_postcard(card, slot)
    expect [0, 1, 2, 3, 4, 5].filter(place => is_same_photo(printed, album[place])) == [slot]
  }
}

test "an exposure that wasn't used is a blank on the postcard" {
  set_time_limit(2m)
  card = save_postcard(reopen_road_66("sssPssss"))
  unexposed = TestColor { r: 0x33, g: 0x22, b: 0x2b, a: 255 }
  expect List.filled_by(6, slot => colors_on_postcard(card, slot).all(it => it == unexposed))
    == [false, true, true, true, true, true]
}

test "a challenge needs a name of 1 to 12 characters, and says what's wrong with any other" {
  tab = reopen_road_66(ann)
  tab.click("Challenge a friend")
  for (typed, problem) in [
    ("   ", "Type a name, so that your friend knows who it's from."),
    ("Bartholomewww", "That name is too long. It can have up to 12 characters."),
  ] {
    tab.type("Your name", typed)
    tab.click("Copy the link")
    expect tab.texts(role(:alert)) == [problem] and tab.copied() is none
  }

  tab.type("Your name", " Bartholomeww ")
  tab.press_in("Your name", "enter")
  expect tab.copied()?.starts_with("Bartholomeww challenges you") == true
}

test "a challenge has a name and a link but no score, and the name is remembered" {
  tab = reopen_road_66(ann)
  expect send_challenge(tab, " Ann ") == link_from("Ann", ann)
  expect tab.is_visible("Copied. Your friend will race you down the same road.")
  challenge = tab.copied() else panic("nothing was copied")
  expect challenge.cut_text("http").0
    == "Ann challenges you in Six Photos Left. Drive the same road: "
  expect challenge.ends_with("/?road=66&c=dbqsvkmfdstbpmkhgcjtjt")
  tab.reload()
  tab.click("Challenge a friend")
  expect tab.value("Your name") == "Ann"
}

test "a challenge can be sent with storage full" {
  tab = reopen_road_66(ann)
  tab.set_storage_full(true)
  expect send_challenge(tab, "Ann") == link_from("Ann", ann) and tab.count(role(:alert)) == 0
}

test "the copied message leaves out an override of direction, and its link keeps the exact name" {
  set_time_limit(2m)
  tab = drive_road_66("PPPPPP")
  expect send_challenge(tab, "\u{202e}Eve") == "/?road=66&c=fmkdhkrgfmkdhmfqtdmbptghkjjh"
  message = tab.copied() else panic("nothing was copied")
  expect message.starts_with("Eve challenges you") and not message.contains("\u{202e}")
}
