// The steps that page tests share.
import test_tabs { BrowserTab, css, open_tab }
import ./picture/geometry { meters_at }
import ./rules/samples { moves_of, night_solutions, plan_of }

pub fn enter_plan(tab: BrowserTab, plan: Str) {
  for place, shove in plan_of(plan) {
    tab.click(css(".string [role=tab]:nth-child({place + 1})"))
    tab.click("Siding {shove.siding.letter()}")
    tab.type("Push", "{shove.push}")
  }
}

pub fn release_plan(tab: BrowserTab, plan: Str) {
  enter_plan(tab, plan)
  release(tab)
}

pub fn release(tab: BrowserTab) {
  // Sound would move the test to Chromium, which is much slower.
  if tab.is_visible("Turn sound off") { tab.click("Turn sound off") }
  tab.set_frame_rate(4)
  tab.click("Release the string")
}

pub fn release_to_report(tab: BrowserTab) {
  release(tab)
  tab.click("Skip to the report")
}

// Plays moves such as "e100 c108 g113, pull e, c118", and skips through each.
pub fn play_moves(tab: BrowserTab, moves: Str) {
  for move in moves_of(moves) {
    match move {
      :release(plan) => {
        enter_plan(tab, plan)
        release_to_report(tab)
      }
      :pull(siding) => {
        tab.click("Pull {siding.letter()}")
        tab.click("Skip the pull")
      }
    }
  }
}

// A click in a dialog would move the test to Chromium, since the page asks where it was.
pub fn choose(tab: BrowserTab, title: Str) {
  tab.click(css("#shift"))
  tab.press_in(css(".roster button", showing: title), "enter")
}

pub fn open_on(title: Str) -> BrowserTab {
  tab = open_tab("/")
  choose(tab, title)
  tab
}

pub fn finish_night_two() -> BrowserTab {
  tab = open_on("Night 2")
  play_moves(tab, night_solutions[1])
  tab
}

pub fn push_in(tab: BrowserTab, number: Int, wagon: Int, push: Int) {
  tab.click(css(".releases [role=tab]:nth-child({number})"))
  tab.press("{wagon}")
  tab.type("Push", "{push}")
}

// The plan that the cards show, as in "c119 g113".
pub fn plan_shown(tab: BrowserTab) -> Text {
  tab.texts(css(".shove"))
    .map(card => card.lower_ascii().replace(" · ", "").replace(".", "").replace(" km/h", ""))
    .join(" ")
}

pub fn releases(tab: BrowserTab) -> List<Text> { tab.texts(css(".releases [role=tab]")) }

pub const night_two_releases: List<Text> = ["Release 1", "Release 2 from E", "Release 3 from F"]

pub fn release_shown(tab: BrowserTab) -> Text {
  tab.texts(css(".releases [aria-selected=true]"))[0]
}

pub fn set_aside(tab: BrowserTab) -> List<Text> {
  tab.texts(css(".releases [role=tab]:is(:disabled, [aria-disabled=true])"))
}

// The open shift's best stars, as the masthead shows them.
pub fn stars_shown(tab: BrowserTab) -> Int { tab.count(css("#shift .earned")) }

// Where a wagon's middle is drawn, in the picture's units.
pub fn x_of(tab: BrowserTab, wagon: Int) -> F64 {
  transform = tab.attribute(css(".wagon", text: "{wagon}"), "transform") else panic("not placed")
  transform["translate(".size..].cut(' ').0.to_float() else panic("not a number")
}

// Where its nose is, in meters. That's 5 m ahead of its middle.
pub fn nose_of(tab: BrowserTab, wagon: Int) -> F64 { meters_at(x_of(tab, wagon)) + 5.0 }

// All that the browser holds.
pub fn storage_of(tab: BrowserTab) -> Map<Text, Text?> {
  Map.of(tab.stored_keys(:local), key => (key, tab.stored(:local, key)))
}
