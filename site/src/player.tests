// The steps that page tests share.
import test_tabs { BrowserTab, css, open_tab }
import ./rules/samples { plan_of }

pub fn enter_plan(tab: BrowserTab, plan: Str) {
  for place, shove in plan_of(plan) {
    tab.click(css(".string [role=tab]:nth-child({place + 1})"))
    tab.click("Siding {shove.siding.letter()}")
    tab.type("Push", "{shove.push}")
  }
}

pub fn release_plan(tab: BrowserTab, plan: Str) {
  enter_plan(tab, plan)
  release(tab)
}

pub fn release(tab: BrowserTab) {
  // Sound would move the test to Chromium, which is much slower.
  if tab.is_visible("Turn sound off") { tab.click("Turn sound off") }
  tab.set_frame_rate(4)
  tab.click("Release the string")
}

// Plays moves such as "e100 c108 g113, pull e, c118", and skips through each.
pub fn play_moves(tab: BrowserTab, moves: Str) {
  for move in moves.split_text(", ") {
    if move.strip_prefix("pull ") is some(siding) {
      tab.click("Pull {siding.upper_ascii()}")
      tab.click("Skip the pull")
    } else {
      release_plan(tab, move)
      tab.click("Skip to the report")
    }
  }
}

pub fn open_on(title: Str) -> BrowserTab {
  tab = open_tab("/")
  tab.click(css("#shift"))
  tab.click(css(".roster button", showing: title))
  tab
}
