import json
import test_tabs { BrowserTab, TestColor, css, open_tab, wait }
import ../testing/examples { moves_of }
import ../testing/tabs { choose, play, reopen_road_66, start_road_66 }

with test_tabs

test "an exit shows its billboard, its looks and the ratings that fit both" {
  tab = start_road_66()
  expect tab.texts(css(".exit-card header > *")) == ["Exit 2", "Colossal Duck", "15 more exits"]
  expect tab.texts(css(".clue")) == [
    "The Colonel says 8, and may add up to 6",
    "It looks like 3, give or take 3",
    "So it's 2 to 6 stars",
  ]
  lit = [1, 2, 3].map(row => tab.texts(css(".clues li:nth-child({row}) .possible")).join(""))
  expect lit == ["2345678", "123456", "23456"]
}

test "a stop shows the truth, and gives the owner away at their next billboard" {
  tab = start_road_66()
  choose(tab, "Take the exit")
  expect tab.is_visible("2 stars") and tab.count(css(".earned")) == 2
  expect tab.is_visible("The Colonel says 8, and always adds 6.")
  choose(tab, "Save the film")
  expect tab.texts(css(".clue"))[0] == "The Colonel says 11, and always adds 6"
  expect tab.texts(css(".clue"))[2] == "So it must be 5 stars"
  lit = [1, 2, 3].map(row => tab.texts(css(".clues li:nth-child({row}) .possible")).join(""))
  expect lit == ["5", "45678910", "5"]
}

test "nothing can be chosen, and the truth isn't told, until the car has arrived" {
  tab = start_road_66()
  tab.double_click("Drive past")
  expect tab.is_visible("The Colossal Duck slips by, for good.") and tab.is_disabled("Drive past")
  wait(2s)
  expect tab.is_visible("Exit 4")
  tab.double_click("Take the exit")
  expect not tab.is_visible("5 stars")
  wait(2s)
  expect tab.is_visible("5 stars") and tab.is_enabled("Take the photo")
}

test "with motion, the car drives up to each exit and waits there" {
  set_time_limit(2m)
  tab = open_tab("/?road=66")
  tab.set_frame_rate(5)
  tab.click("Hit the road")
  wait(1s)
  expect tab.is_disabled("Drive past") and not tab.is_visible("Exit 2")
  wait(5s)
  expect tab.is_enabled("Drive past") and tab.is_visible("Exit 2")
}

test "the dashboard counts photos, stars, stops and miles" {
  tab = start_road_66()
  expect tab.texts(css(".dashboard h3")) == ["6 photos left", "Gas for 8 stops"]
  expect tab.texts(css(".score")) == ["0 stars"] and tab.count(css(".film li")) == 6
  play(tab, "sP-P")
  expect tab.texts(css(".dashboard h3")) == ["4 photos left", "Gas for 5 stops"]
  expect tab.texts(css(".score")) == ["14 stars"] and tab.count(css(".gauge .full")) == 5
  expect tab.texts(css(".exposed")) == ["5★", "9★"] and tab.count(css(".film li")) == 6
  expect tab.is_visible("Mile 12 of 40")
  expect ["passed", "stopped", "photographed"].map(it => tab.count(css(".marker.{it}")))
    == [4, 3, 2]
}

test "parked at an exit, the odometer gives that exit's number" {
  (plan, reading) = each(("---------", "Mile 24 of 40"), ("---------------", "Mile 39 of 40"))
  tab = reopen_road_66(plan)
  choose(tab, "Take the exit")
  expect tab.texts(css(".mile")) == [reading]
}

// The car is moved on as if by another tab, since no one trip has the gas to park everywhere.
test "wherever the car can wait or park, the odometer agrees with the exit's number" {
  set_time_limit(3m)
  tab = reopen_road_66("")
  var disagreements = List<Text>()
  for exit in 0..16 {
    for is_parked in [false, true] {
      var moves = moves_of("-".repeat(exit))
      if is_parked { moves.push(:pull_in) }
      tab.store(:unsent, "logbook", json.fill(`{"roads":[[66,?]]}`, moves))
      wait(2s)
      expect tab.is_enabled(if is_parked { "Take the photo" } else { "Take the exit" })
      (sign, odometer) = (tab.texts(css(".exit-number"))[0], tab.texts(css(".mile"))[0])
      if odometer != "{sign.replace("Exit", "Mile")} of 40" {
        disagreements.push("{sign}: {odometer}")
      }
    }
  }

  expect disagreements == []
}

test "the notebook has an owner's habit only once the car has parked at one of their attractions" {
  tab = start_road_66()
  play(tab, "s-")
  tab.click("Take the exit")
  habits = css(".notebook li > :last-child")
  expect tab.texts(habits) == ["not met", "not met", "adds 6", "not met", "not met"]
  wait(2s)
  expect tab.texts(habits) == ["not met", "not met", "adds 6", "never fibs", "not met"]
}

test "a double click on the shutter uses one exposure" {
  tab = start_road_66()
  choose(tab, "Take the exit")
  tab.double_click("Take the photo")
  wait(2s)
  expect tab.texts(css(".dashboard h3")) == ["5 photos left", "Gas for 7 stops"]
  expect tab.is_visible("Exit 4")
}

test "the arrow keys make the choices" {
  tab = start_road_66()
  for key in ["left", "right", "right", "right", "left"] {
    tab.press(key)
    wait(2s)
  }

  expect tab.is_visible("Exit 9") and tab.texts(css(".exposed")) == ["5★"]
  expect tab.is_visible("Gas for 6 stops")
}

test "a key that's held down takes the exit, but not the photo" {
  key = each("right", "enter")
  tab = start_road_66()
  tab.focus("Take the exit")
  tab.key_down(key)
  wait(2s)
  tab.key_repeat(key)
  tab.key_up(key)
  expect tab.is_visible("2 stars") and tab.is_visible("6 photos left")
  expect tab.is_focused("Take the photo")
}

test "while the rules are open, the keys don't drive" {
  tab = start_road_66()
  tab.press("?")
  expect tab.is_visible("Back to the road")
  tab.press("left")
  tab.click("Back to the road")
  wait(2s)
  expect tab.is_visible("Exit 2") and not tab.is_visible("Back to the road")
  tab.click("Rules")
  expect tab.is_visible("Back to the road")
}

// The clues at exit 2 show that the Colonel adds at least 2, so his 11 at exit 4 can't be a 10.
test "the dashboard doesn't use earlier billboards, and the rules say so" {
  tab = reopen_road_66("-")
  expect tab.texts(css(".clue"))[2] == "So it's 5 to 10 stars"
  tab.click("Rules")
  rules = css("dialog")
  expect tab.has_text(rules, "No two owners share a habit.")
  expect tab.has_text(rules, "The dashboard doesn't use this, or earlier billboards")
  expect tab.has_text(rules, "The Old Trucker. He knows the whole road")
}

test "a warning comes on when the gas has no stop to spare" {
  tab = reopen_road_66("s")
  warning = css(".warning-light")
  choose(tab, "Take the exit")
  expect tab.count(warning) == 0
  choose(tab, "Save the film")
  expect tab.texts(warning) == ["No gas to spare: every stop needs to be a photo."]
  choose(tab, "Take the exit")
  expect tab.texts(warning) == ["You have more film than chances left. Use it!"]
}

test "a warning comes on when the road has no exit to spare" {
  tab = reopen_road_66("---------")
  expect tab.count(css(".warning-light")) == 0
  choose(tab, "Drive past")
  expect tab.texts(css(".warning-light"))
    == ["No exits to spare: each one you skip wastes an exposure."]
}

test "turning the sound off is remembered" {
  tab = start_road_66()
  tab.click("Turn sound off")
  tab.reload()
  wait(2s)
  play(tab, "P")
  tab.click("Turn sound on")
  expect tab.is_visible("Turn sound off")
}

// The point is in the camera's units, for a view that faces straight ahead or has turned to park.
fn color_in_view(tab: BrowserTab, x: F64, y: F64, is_parked: Bool = false) -> TestColor {
  view_box = tab.bounding_box(css(".windshield"))
  scale = view_box.height / 520.0
  middle = if is_parked { 205.0 } else { -35.0 }
  tab.color_at(css(".windshield"), view_box.width / 2.0 + (x - middle) * scale, (y + 325.0) * scale)
}

test "the canvas shows this exit's billboard, and then its attraction in focus" {
  tab = reopen_road_66("--------")
  tab.resize(1280, 720)
  wait(1s)
  expect color_in_view(tab, -415.0, -134.0) == TestColor { r: 0xc8, g: 0x40, b: 0x2f, a: 255 }
  choose(tab, "Drive past")
  expect color_in_view(tab, -415.0, -134.0) == TestColor { r: 0x2f, g: 0x4f, b: 0x96, a: 255 }
  choose(tab, "Take the exit")
  lobsters_belly = TestColor { r: 0xff, g: 0x9a, b: 0x6b, a: 255 }
  expect color_in_view(tab, 259.0, -80.0, is_parked: true) == lobsters_belly
}

// Every sculpture is outlined in dark ink, which only shows as a line when it's in focus. This goes
// along a row of the view, and returns the greatest change in red between points two units apart.
fn hardest_edge(tab: BrowserTab, from: Int, to: Int, y: F64, is_parked: Bool = false) -> Int {
  reds = List.filled_by(
    to - from,
    step => color_in_view(tab, F64(from + step), y, is_parked: is_parked).r,
  )
  List.filled_by(reds.size - 2, step => (reds[step + 2] - reds[step]).abs()).max() else 0
}

test "from the highway the canvas shows a blur, which has hard edges only once the car has parked" {
  tab = reopen_road_66("---------")
  tab.resize(1280, 720)
  wait(1s)

  // The lobster is there to be seen, but the row through its left claw has no outline.
  claw = color_in_view(tab, 200.0, -70.0)
  expect claw.r > claw.g + 80
  expect hardest_edge(tab, 170, 220, -70.0) < 50
  choose(tab, "Take the exit")
  expect hardest_edge(tab, 90, 140, -190.0, is_parked: true) > 150
}

// The dinosaur looks like a 6 and is a 9, and it takes 8 stars to have balloons.
test "parking shows the attraction as it is, and not as it looked" {
  tab = reopen_road_66("---")
  tab.resize(1280, 720)
  wait(1s)
  choose(tab, "Take the exit")
  yellow_balloon = TestColor { r: 0xff, g: 0xd2, b: 0x3a, a: 255 }
  expect color_in_view(tab, 81.0, -116.0, is_parked: true) == yellow_balloon
}

fn number_plate_after(plan: Str) -> List<TestColor> {
  tab = reopen_road_66(plan)
  tab.resize(1280, 720)
  wait(1s)
  colors = List.filled_by(40, i => color_in_view(tab, -17.0 + F64(i % 5) * 1.5, 142.0 + F64(i / 5)))
  tab.close()
  colors
}

test "the number plate changes with the film, and not with the gas" {
  expect number_plate_after("s") == number_plate_after("-")
  expect number_plate_after("s") != number_plate_after("P")
}
