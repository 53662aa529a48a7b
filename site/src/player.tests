// The steps that page tests share.
import test_tabs { BrowserTab, css, open_tab }
import ./rules/samples { night_solutions, plan_of }

pub fn enter_plan(tab: BrowserTab, plan: Str) {
  for place, shove in plan_of(plan) {
    tab.click(css(".string [role=tab]:nth-child({place + 1})"))
    tab.click("Siding {shove.siding.letter()}")
    tab.type("Push", "{shove.push}")
  }
}

pub fn release_plan(tab: BrowserTab, plan: Str) {
  enter_plan(tab, plan)
  release(tab)
}

pub fn release(tab: BrowserTab) {
  // Sound would move the test to Chromium, which is much slower.
  if tab.is_visible("Turn sound off") { tab.click("Turn sound off") }
  tab.set_frame_rate(4)
  tab.click("Release the string")
}

// Plays moves such as "e100 c108 g113, pull e, c118", and skips through each.
pub fn play_moves(tab: BrowserTab, moves: Str) {
  for move in moves.split_text(", ") {
    if move.strip_prefix("pull ") is some(siding) {
      tab.click("Pull {siding.upper_ascii()}")
      tab.click("Skip the pull")
    } else {
      release_plan(tab, move)
      tab.click("Skip to the report")
    }
  }
}

// A click in a dialog would move the test to Chromium, since the page asks where it was.
pub fn choose(tab: BrowserTab, title: Str) {
  tab.click(css("#shift"))
  tab.press_in(css(".roster button", showing: title), "enter")
}

pub fn open_on(title: Str) -> BrowserTab {
  tab = open_tab("/")
  choose(tab, title)
  tab
}

pub fn finish_night_two() -> BrowserTab {
  tab = open_on("Night 2")
  play_moves(tab, night_solutions[1])
  tab
}

pub fn push_in(tab: BrowserTab, number: Int, wagon: Int, push: Int) {
  tab.click(css(".releases [role=tab]:nth-child({number})"))
  tab.press("{wagon}")
  tab.type("Push", "{push}")
}

// The plan that the cards show, as in "c119 g113".
pub fn plan_shown(tab: BrowserTab) -> Text {
  tab.texts(css(".shove"))
    .map(card => card.lower_ascii().replace(" · ", "").replace(".", "").replace(" km/h", ""))
    .join(" ")
}

pub fn releases(tab: BrowserTab) -> List<Text> { tab.texts(css(".releases [role=tab]")) }

pub fn set_aside(tab: BrowserTab) -> List<Text> {
  tab.texts(css(".releases [role=tab]:is(:disabled, [aria-disabled=true])"))
}

// All that the browser holds.
pub fn storage_of(tab: BrowserTab) -> Map<Text, Text?> {
  Map.of(tab.stored_keys(:local), key => (key, tab.stored(:local, key)))
}
