// Helpers for the page's tests, most of which drive road 66:
//
//   exit  attraction  owner (adds)  boast  looks  stars
//    2    duck        Colonel (6)     8      3      2
//    4    pineapple   Colonel        11      7      5
//    7    peach       Velma (0)       7      7      7
//    9    dinosaur    Velma           9      6      9
//   12    chair       Dot (1)         9     10      8
//   14    carhenge    Gus (4)        13     10      9
//   17    flamingo    Dot             7      7      6
//   19    whale       Earl (3)        4      1      1
//   22    doughnut    Earl            9      6      6
//   24    lobster     Colonel        16      8     10
//   27    jackalope   Earl            5      1      2
//   29    saucer      Gus             8      2      4
//   32    rocket      Velma           5      8      5
//   34    teapot      Velma           7      9      7
//   37    twine       Colonel        16     10     10
//   39    cone        Dot             5      1      4
import json
import test_tabs { BrowserTab, css, open_blank_tab, wait }
import ./rules/challenge { challenge_by }
import ./rules/saved_friends { entry_of }
import ./rules/link { address_of }
import ./rules/road { RoadNumber }
import ./rules/trip { Move }

// Three trips on road 66, for 50, 40 and 48 stars. They're written as for `play`.
pub const ann = "s-PPPP---P---P"
pub const bo = "PPPPPP"
pub const cy = "---Ps-P-PP---PP"

// These links have been sent, so they're written out. Ann has 50 stars, and Flo a perfect 53. Bo,
// Cy and Di photographed the first six exits, for 40.
pub const from_ann = "/?road=66&c=dbqsvkmfdstbpmkhgcjtjt"
pub const from_bo = "/?road=66&c=fjpkbddcfjpkbsstgdjv"
pub const from_cy = "/?road=66&c=sqjmmjfcsqjmmnrtgfkn"
pub const from_di = "/?road=66&c=mnntbbndmnntbvjsggjn"
pub const from_flo = "/?road=66&c=mttdvsjnqfqvpdqrgjjrjv"

// Without motion, the car gets everywhere in a second, and few frames are painted.
pub fn open_still(address: Str, browser: Str = "tab") -> BrowserTab {
  tab = open_blank_tab(browser: browser)
  tab.set_reduced_motion(true)
  tab.set_frame_rate(4)
  tab.visit(address)
  tab
}

// Leaves the car waiting at the first exit.
pub fn start_road_66() -> BrowserTab {
  tab = open_still("/?road=66")
  tab.click("Hit the road")
  wait(2s)
  tab
}

pub fn choose(tab: BrowserTab, button: Str) {
  tab.click(button)
  wait(2s)
}

// There's a letter for each exit: "-" drives past, "s" stops without a photo, and "P" takes one.
pub fn play(tab: BrowserTab, plan: Str) {
  for step in plan.chars {
    choose(tab, if step == '-' { "Drive past" } else { "Take the exit" })
    if step != '-' {
      choose(tab, if step == 'P' { "Take the photo" } else { "Save the film" })
    }
  }
}

// Plays this plan in a new browser, and waits for the car to get there.
pub fn drive_road_66(plan: Str) -> BrowserTab {
  tab = start_road_66()
  play(tab, plan)
  wait(2s)
  tab
}

pub fn moves_of(plan: Str) -> List<Move> {
  var moves = List<Move>()
  for step in plan.chars {
    moves.push(if step == '-' { :drive_past } else { :pull_in })
    if step != '-' {
      moves.push(if step == 'P' { :take_photo } else { :leave })
    }
  }

  moves
}

// The text of a logbook that has each of these plans driven on its road.
pub fn logbook_of(trips: [(Int, Text)]) -> Text {
  entries = trips.map(((number, plan)) => "[{number},{json.encode(moves_of(plan))}]")
  "\{\"roads\":[{entries.join(",")}]}"
}

pub fn reopen_road_66(plan: Str) -> BrowserTab { reopen_road(66, plan) }

// Opens a road as if this plan had been driven on an earlier visit.
pub fn reopen_road(number: Int, plan: Str, browser: Str = "tab") -> BrowserTab {
  tab = open_still("/", browser: browser)
  tab.store(:unsent, "logbook", logbook_of([(number, plan)]))
  tab.visit("/?road={number}")
  wait(1s)
  tab
}

// A line for each driver in the mirror.
pub fn mirror_of(tab: BrowserTab) -> List<Text> {
  (deeds, tallies) = (tab.texts(css(".mirror .who")), tab.texts(css(".mirror .tally")))
  List.filled_by(deeds.size, place => "{deeds[place]}: {tallies[place]}")
}

pub fn link_from(name: Str, plan: Str, road: RoadNumber = 66) -> Text {
  address_of(challenge_by(name, plan, road: road))
}

// Returns the address in the link that's copied.
pub fn send_challenge(tab: BrowserTab, name: Str) -> Text {
  tab.click("Challenge a friend")
  tab.type("Your name", name)
  tab.click("Copy the link")
  message = tab.copied() else panic("nothing was copied")
  "/{message.cut_last('/').1 else panic("it has no link")}"
}

pub fn open_link(tab: BrowserTab, address: Str) {
  tab.visit(address)
  wait(2s)
}

pub fn followers(tab: BrowserTab) -> List<Text> { tab.texts(css(".mirror bdi")) }

// Saves a friend's trip, as another tab would.
pub fn store_friend(tab: BrowserTab, name: Str, plan: Str, road: RoadNumber = 66) {
  (key, text) = entry_of(challenge_by(name, plan, road: road))
  tab.store(:unsent, key, text)
}
