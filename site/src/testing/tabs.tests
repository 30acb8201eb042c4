// Helpers for the page's tests, which open a tab, play in it, and read back what it shows or
// stores. Plans are written as examples.tests says.
import test_tabs { BrowserTab, TabStorageArea, css, open_blank_tab, wait }
import ../rules/road { RoadNumber }
import ./examples { ann, bo, challenge_by, entry_of, link_from, logbook_of }

pub const unsaved_warning =
  "Your latest moves couldn't be saved in this browser. A reload will lose them."

// Without motion, the car gets everywhere in a second, and few frames are painted.
pub fn open_still(address: Str, browser: Str = "tab") -> BrowserTab {
  tab = open_blank_tab(browser: browser)
  tab.set_reduced_motion(true)
  tab.set_frame_rate(4)
  tab.visit(address)
  tab
}

// Leaves the car waiting at the first exit.
pub fn start_road_66() -> BrowserTab {
  tab = open_still("/?road=66")
  tab.click("Hit the road")
  wait(2s)
  tab
}

pub fn choose(tab: BrowserTab, button: Str) {
  tab.click(button)
  wait(2s)
}

pub fn play(tab: BrowserTab, plan: Str) {
  for step in plan.chars {
    choose(tab, if step == '-' { "Drive past" } else { "Take the exit" })
    if step != '-' {
      choose(tab, if step == 'P' { "Take the photo" } else { "Save the film" })
    }
  }
}

// Plays this plan in a new browser, and waits for the car to get there.
pub fn drive_road_66(plan: Str) -> BrowserTab {
  tab = start_road_66()
  play(tab, plan)
  wait(2s)
  tab
}

// Opens the page as if an earlier visit had left this logbook.
pub fn open_with(
  logbook: Str,
  address: Str = "/",
  area: TabStorageArea = :unsent,
  browser: Str = "tab",
) -> BrowserTab {
  tab = open_still("/", browser: browser)
  tab.store(area, "logbook", logbook)
  tab.visit(address)
  tab
}

pub fn reopen_road_66(plan: Str) -> BrowserTab { reopen_road(66, plan) }

// Opens a road as if this plan had been driven on an earlier visit.
pub fn reopen_road(number: Int, plan: Str, browser: Str = "tab") -> BrowserTab {
  tab = open_with(logbook_of([(number, plan)]), address: "/?road={number}", browser: browser)
  wait(1s)
  tab
}

// A line for each driver in the mirror.
pub fn mirror_of(tab: BrowserTab) -> List<Text> {
  (deeds, tallies) = (tab.texts(css(".mirror .who")), tab.texts(css(".mirror .tally")))
  List.filled_by(deeds.size, place => "{deeds[place]}: {tallies[place]}")
}

// Returns the address in the link that's copied.
pub fn send_challenge(tab: BrowserTab, name: Str) -> Text {
  tab.click("Challenge a friend")
  tab.type("Your name", name)
  tab.click("Copy the link")
  message = tab.copied() else panic("nothing was copied")
  "/{message.cut_last('/').1 else panic("it has no link")}"
}

pub fn open_link(tab: BrowserTab, address: Str) {
  tab.visit(address)
  wait(2s)
}

pub fn followers(tab: BrowserTab) -> List<Text> { tab.texts(css(".mirror bdi")) }

// Saves a friend's trip, as another tab would.
pub fn store_friend(tab: BrowserTab, name: Str, plan: Str, road: RoadNumber = 66) {
  (key, text) = entry_of(challenge_by(name, plan, road: road))
  tab.store(:unsent, key, text)
}

// Leaves the car at exit 4 of road 66, with both friends saved.
pub fn with_ann_and_bo() -> BrowserTab {
  tab = reopen_road_66("-")
  for link in [link_from("Ann", ann), link_from("Bo", bo)] { open_link(tab, link) }

  tab
}

// The exit, the film and the score that a road opens with.
pub fn opening_of(tab: BrowserTab, number: Int) -> Text {
  tab.visit("/?road={number}")
  wait(2s)
  tab.texts(css(".exit-number, .film h3, .score")).join(", ")
}

pub fn roads_listed(tab: BrowserTab) -> List<Text> { tab.texts(css("nav a strong")) }
