import test_tabs { css, open_tab, wait }
import ./player { release_plan, stars_shown }
import ./rules/samples { solutions }

with test_tabs

test "stars come with the report, and a worse run doesn't take them away" {
  tab = open_tab("/")
  release_plan(tab, solutions[0])
  wait(5s)
  expect stars_shown(tab) == 0
  wait(10s)
  expect stars_shown(tab) == 3
  tab.click("Change the plan")
  release_plan(tab, "a100")
  tab.click("Skip to the report")
  expect not tab.is_visible("Next shift")
  tab.reload()
  expect stars_shown(tab) == 3
}

test "changing shift in the middle of a run ends it, and earns nothing" {
  tab = open_tab("/")
  release_plan(tab, solutions[0])
  wait(2s)
  tab.click("Later shift")
  wait(20s)
  tab.click(css("#shift"))
  expect tab.count(css(".earned")) == 0 and tab.count(css(".transport")) == 0
}

// Shifts 2 and 3 both have four wagons, so one's run would fit the other's cards.
test "a finished run's verdicts and stars stay with its own shift" {
  tab = open_tab("/")
  tab.click("Later shift")
  release_plan(tab, solutions[1])
  tab.click("Skip to the report")
  tab.click("Change the plan")
  expect tab.count(css(".verdict")) == 4
  tab.click(css("#shift"))
  tab.click(css(".roster button", showing: "Sea breeze"))
  wait(20s)
  expect tab.count(css(".verdict")) == 0
  tab.reload()
  tab.click(css("#shift"))
  expect List.filled_by(9, row => tab.count(css(".roster button:nth-child({row + 1}) .earned")))
    == [0, 3, 0, 0, 0, 0, 0, 0, 0]
}
