import test_tabs { BrowserTab, becomes_true, css, open_tab }
import ./player { release_plan }

fn is_in_view(tab: BrowserTab, target: Str) -> Bool { 0.0 < tab.bounding_box(target).x < 360.0 }

test "a phone shows the sidings for planning, and the hill at the release" with test_tabs {
  tab = open_tab("/")
  tab.set_reduced_motion(true)
  tab.resize(360, 800)
  expect becomes_true(20s, () => is_in_view(tab, css(".outline:has(.ink)")))
  expect not tab.overflows_horizontally(css("html"))
  release_plan(tab, "c119 g113 c113")
  tab.click("Pause")
  expect becomes_true(20s, () => is_in_view(tab, css(".wagon", text: "1")))
  tab.click("Skip to the report")
  expect not tab.overflows_horizontally(css("html"))
}
