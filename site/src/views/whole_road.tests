import test_tabs { BrowserTab, css, wait }
import ../testing/examples { ann, bo, from_ann, hal, link_from, logbook_of }
import ../testing/tabs {
  drive_road_66, open_link, open_with, reopen_road, reopen_road_66, store_friend,
}

with test_tabs

const plan = "sP-PP-P--P----P"

fn column_of(tab: BrowserTab, place: Int) -> Text {
  tab.texts(css("tbody tr > :nth-child({place})")).join(" ")
}

fn initials(words: Str) -> Text {
  letters = words.replace("Passed", "-").replace("Stopped", "s").replace("Photo", "P")
  letters.replace("Trip over", ".").replace(" ", "")
}

test "the table has the truth about every exit, and what each driver did there" {
  tab = reopen_road_66(plan)
  expect tab.texts(css(".owners li")).join(", ")
    == "Big Earl adds 3, Diner Dot adds 1, The Colonel adds 6, Miss Velma never fibs, Honest Gus adds 4"
  tab.click("Every exit, as a table")
  expect column_of(tab, 1) == "2 4 7 9 12 14 17 19 22 24 27 29 32 34 37 39"
  expect tab.texts(css("tbody tr:nth-child(6) > *"))[1..3] == ["Sedan Stonehenge", "Honest Gus"]
  expect column_of(tab, 4) == "8 11 7 9 9 13 7 4 9 16 5 8 5 7 16 5"
  expect column_of(tab, 5) == "2 5 7 9 8 9 6 1 6 10 2 4 5 7 10 4"
  expect initials(column_of(tab, 6)) == "sP-PP-P--P----P."
  expect initials(column_of(tab, 7)) == "-s--PP--PP--PP.."
  expect column_of(tab, 8).trim() == "8 8 8 8 7 7 7 7 6 6 6 6 5 5"
  expect initials(column_of(tab, 9)) == "--PPPP---P----P."
}

test "the table says where each driver's trip was already over" {
  tab = reopen_road_66("PPPPPP")
  tab.click("Every exit, as a table")
  expect initials(column_of(tab, 6)) == "PPPPPP.........."
  expect initials(column_of(tab, 7)) == "-s--PP--PP--PP.."
  expect initials(column_of(tab, 9)) == "--PPPP---P----P."
}

test "a trip is over when the gas runs out, but not while exits are still being passed" {
  (driven, shown) =
    each(("-ssssssss", "-ssssssss......."), ("P---------------", "P---------------"))
  tab = reopen_road_66(driven)
  tab.click("Every exit, as a table")
  expect initials(column_of(tab, 6)) == shown
}

// The chart has 66 pixels of labels and then 16 columns. Its bars rise from 264, by 13 for a star.
fn color_over(tab: BrowserTab, exit: Int, y: F64) -> (Int, Int, Int) {
  column = (tab.bounding_box(css(".chart")).width - 66.0) / 16.0
  color = tab.color_at(css(".chart"), 66.0 + column * (F64(exit) + 0.5), y)
  (color.r, color.g, color.b)
}

fn color_at_stars(tab: BrowserTab, exit: Int, stars: F64) -> (Int, Int, Int) {
  color_over(tab, exit, 264.0 - 13.0 * stars)
}

const colonel_blue = (0x2f, 0x4f, 0x96)
const padding = (0xe9, 0xd9, 0xbd)
const dark = (0x33, 0x22, 0x2b)
const gold = (0xff, 0xd2, 0x3a)
const teal = (0x1f, 0x9a, 0x98)

test "the chart draws the same figures, and follows the window's width" {
  tab = reopen_road_66(plan)
  tab.resize(each(1200, 420), 1600)
  wait(1s)

  // The pineapple has 5 stars, its billboard says 11, and Prudence wanted 8.
  expect color_at_stars(tab, 1, 4.7) == colonel_blue and color_at_stars(tab, 1, 5.3) == padding
  expect color_at_stars(tab, 1, 10.7) == padding and color_at_stars(tab, 1, 11.1) != padding
  expect color_at_stars(tab, 1, 8.0) == dark
  for row, expected in [plan + "-", "-s--PP--PP--PP--", "--PPPP---P----P-"] {
    expect marks_in_row(tab, row) == expected
  }
}

// She comes to exit 34 with three exposures and three exits left, and so settles for a 2.
test "on road 227, the table and the chart drop her standard to 1 when she runs short of exits" {
  tab = reopen_road(227, "PPPPPP")
  tab.resize(1200, 1600)
  tab.click("Every exit, as a table")
  wait(1s)
  standards = [8, 8, 8, 8, 7, 7, 7, 7, 6, 6, 6, 6, 5, 1, 1, 1]
  expect initials(column_of(tab, 7)) == "--P---P--sP--PPP"
  expect column_of(tab, 8) == standards.map(it => "{it}").join(" ")
  for exit, standard in standards { expect heights_of_standard(tab, exit) == [standard] }
}

// The line is looked for beside the bar, where nothing else is drawn.
fn heights_of_standard(tab: BrowserTab, exit: Int) -> List<Int> {
  column = (tab.bounding_box(css(".chart")).width - 66.0) / 16.0
  [1, 5, 6, 7, 8].filter(stars => {
    color = tab.color_at(css(".chart"), 66.0 + column * F64(exit) + 4.0, 264.0 - 13.0 * F64(stars))
    (color.r, color.g, color.b) == dark and color.a == 255
  })
}

fn marks_in_row(tab: BrowserTab, row: Int) -> Text {
  marks = List.filled_by(16, exit => color_over(tab, exit, 304.0 + 26.0 * F64(row)))
  marks.map(it => if it == gold { "P" } else if it == teal { "s" } else { "-" }).join("")
}

test "each friend has a column in the table and a row in the chart, even one who joins later" {
  set_time_limit(2m)
  tab = reopen_road_66(hal)
  tab.resize(1200, 2000)
  open_link(tab, link_from("Bo", bo))
  tab.click("Every exit, as a table")
  store_friend(tab, "Ann", ann)
  wait(1s)
  expect tab.texts(css("thead th"))[5..]
    == ["You", "Prudence", "Her standard", "Ann", "Bo", "Trucker"]
  expect [9, 10, 11].map(place => initials(column_of(tab, place)))
    == ["s-PPPP---P---P..", "PPPPPP..........", "--PPPP---P----P."]
  expect List.filled_by(5, row => marks_in_row(tab, row)) == [
    "---Ps-P-PP---PP-", "-s--PP--PP--PP--", "s-PPPP---P---P--", "PPPPPP----------",
    "--PPPP---P----P-",
  ]
}

test "friends may have the names of the table's other columns" {
  tab = reopen_road_66(hal)
  for name in ["Prudence", "mile"] { store_friend(tab, name, bo) }

  tab.click("Every exit, as a table")
  expect [7, 9, 10].map(place => initials(column_of(tab, place)))
    == ["-s--PP--PP--PP..", "PPPPPP..........", "PPPPPP.........."]
}

// At two pixels for each of the page's, this chart would be taller than the largest canvas.
test "with 150 friends, the chart still has its last rows" {
  set_time_limit(3m)
  tab = open_with(logbook_of([(66, hal)]))
  tab.resize(600, 800, pixel_ratio: 2.0)
  for number in 1..=150 {
    store_friend(tab, "Friend {number}", if number == 150 { ann } else { bo })
  }

  open_link(tab, "/?road=66")
  expect [151, 152].map(row => marks_in_row(tab, row)) == ["s-PPPP---P---P--", "--PPPP---P----P-"]
}

// Returns the exit and the first friend's outcome, for each of the top three rows.
fn top_rows(tab: BrowserTab) -> List<Text> {
  [1, 2, 3].map(row => {
    cells = tab.texts(css("tbody tr:nth-child({row}) > *"))
    "{cells[0]} {cells[8]}"
  })
}

test "when the table is sorted, a friend's column goes with its rows" {
  set_time_limit(2m)
  tab = drive_road_66("PPPPPP")
  open_link(tab, from_ann)
  tab.click("Every exit, as a table")
  expect tab.texts(css("thead th"))[8] == "Ann"
  tab.click("Stars")
  expect top_rows(tab) == ["19 Passed", "2 Stopped", "27 Passed"]
  tab.click("Stars")
  expect top_rows(tab) == ["24 Photo", "37 Trip over", "9 Photo"]
}
