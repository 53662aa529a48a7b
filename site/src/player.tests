// The steps that page tests share.
import test_tabs { BrowserTab, css }
import ./rules/samples { plan_of }

pub fn enter_plan(tab: BrowserTab, plan: Str) {
  for place, shove in plan_of(plan) {
    tab.click(css("[role=tab]:nth-child({place + 1})"))
    tab.click("Siding {shove.siding.letter()}")
    tab.type("Push", "{shove.push}")
  }
}

pub fn release_plan(tab: BrowserTab, plan: Str) {
  enter_plan(tab, plan)
  release(tab)
}

pub fn release(tab: BrowserTab) {
  // Sound would move the test to Chromium, which is much slower.
  if tab.is_visible("Turn sound off") { tab.click("Turn sound off") }
  tab.set_frame_rate(4)
  tab.click("Release the string")
}
