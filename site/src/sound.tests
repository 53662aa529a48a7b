import test_tabs { open_tab, wait }
import ./player { release_plan, stars_shown }

with test_tabs

test "sound stays off after a reload" {
  tab = open_tab("/")
  tab.click("Turn sound off")
  tab.reload()
  expect tab.is_visible("Turn sound on")
}

test "a run plays to its end if the sound is turned on partway" {
  set_time_limit(120s)
  tab = open_tab("/")
  release_plan(tab, "c119 g113 c140")
  tab.click("Turn sound on")
  tab.click("Fast forward")
  wait(8s)
  expect tab.is_visible("Play") and stars_shown(tab) == 2
}
