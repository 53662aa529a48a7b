import test_tabs { css, open_tab, wait }
import ./older_games { open_older_game }
import ./player { enter_plan, release_plan, stars_shown }
import ./rules/samples { solutions }

with test_tabs

test "the whole roster can be played for three stars a shift, and leads on to the nights" {
  set_time_limit(120s)
  tab = open_tab("/")
  for solution in solutions {
    release_plan(tab, solution)
    tab.click("Skip to the report")
    tab.click("Next shift")
  }

  expect tab.texts(css("#shift")) == ["9. Night 1"] and tab.count(css(".verdict")) == 0
  tab.click(css("#shift"))
  expect tab.count(css(".roster button")) == 13 and tab.count(css(".roster .earned")) == 24
}

test "a shift is picked from the roster, and says what its wind will do" {
  tab = open_tab("/")
  expect tab.is_disabled("Earlier shift") and tab.texts(css(".wind")) == ["Still air"]
  tab.click(css("#shift"))
  tab.click(css(".roster button", showing: "Sea breeze"))
  expect tab.texts(css(".wind")) == ["Headwind Empties fall 9% short"]
  for _ in 0..3 { tab.click("Later shift") }
  expect tab.texts(css(".wind")) == ["Strong tailwind Empties roll 23% further"]
}

test "the open shift and each shift's plan outlast a reload" {
  tab = open_tab("/")
  enter_plan(tab, "c119")
  tab.click("Later shift")
  enter_plan(tab, "b195 f180 b119 f105")
  tab.reload()
  expect tab.texts(css(".shove"))[3] == "F · 10.5 km/h"
  tab.click(css("[role=tab]", showing: "Kelp"))
  tab.click("Earlier shift")
  expect tab.texts(css(".shove")) == ["C · 11.9 km/h", "No siding", "No siding"]
}

test "stars come with the report, and a worse run doesn't take them away" {
  tab = open_tab("/")
  release_plan(tab, solutions[0])
  wait(5s)
  expect stars_shown(tab) == 0
  wait(10s)
  expect stars_shown(tab) == 3
  tab.click("Change the plan")
  release_plan(tab, "a100")
  tab.click("Skip to the report")
  expect not tab.is_visible("Next shift")
  tab.reload()
  expect stars_shown(tab) == 3
}

test "changing shift in the middle of a run ends it, and earns nothing" {
  tab = open_tab("/")
  release_plan(tab, solutions[0])
  wait(2s)
  tab.click("Later shift")
  wait(20s)
  tab.click(css("#shift"))
  expect tab.count(css(".earned")) == 0 and tab.count(css(".transport")) == 0
}

// Shifts 2 and 3 both have four wagons, so one's run would fit the other's cards.
test "a finished run's verdicts and stars stay with its own shift" {
  tab = open_tab("/")
  tab.click("Later shift")
  release_plan(tab, solutions[1])
  tab.click("Skip to the report")
  tab.click("Change the plan")
  expect tab.count(css(".verdict")) == 4
  tab.click(css("#shift"))
  tab.click(css(".roster button", showing: "Sea breeze"))
  wait(20s)
  expect tab.count(css(".verdict")) == 0
  tab.reload()
  tab.click(css("#shift"))
  expect List.filled_by(9, row => tab.count(css(".roster button:nth-child({row + 1}) .earned")))
    == [0, 3, 0, 0, 0, 0, 0, 0, 0]
}

test "two tabs on different shifts keep each other's stars" {
  (first, second) = (open_tab("/"), open_tab("/"))
  second.click("Later shift")
  release_plan(first, solutions[0])
  release_plan(second, solutions[1])
  first.click("Skip to the report")
  second.click("Skip to the report")
  first.click(css("#shift"))
  expect first.count(css(".roster .earned")) == 6
}

test "a saved plan for the wrong number of wagons is set aside" {
  tab = open_older_game(`{"entries":[[1,{"stars":2,"aims":[{"siding":"a","push":99}]}]]}`)
  expect stars_shown(tab) == 2
  expect tab.texts(css(".shove")) == ["No siding", "No siding", "No siding"]
}

test "sound stays off after a reload" {
  tab = open_tab("/")
  tab.click("Turn sound off")
  tab.reload()
  expect tab.is_visible("Turn sound on")
}

test "a run plays to its end if the sound is turned on partway" {
  set_time_limit(120s)
  tab = open_tab("/")
  release_plan(tab, "c119 g113 c140")
  tab.click("Turn sound on")
  tab.click("Fast forward")
  wait(8s)
  expect tab.is_visible("Play") and stars_shown(tab) == 2
}

test "the roster offers the next overtime shift once one has been passed" {
  tab = open_older_game(`{"entries":[[12,{"stars":0}],[9,{"stars":1}]]}`)
  tab.click(css("#shift"))
  expect tab.texts(css(".roster .title"))[8..].join(", ")
    == "9. Night 1, 10. Night 2, 11. Night 3, 12. Night 4, 13. Overtime 1, 14. Overtime 2, 16. Overtime 4"
}

// A clockwise turn swings the hanging sock to the left, toward the hill.
test "a headwind blows the windsock toward the hill" {
  tab = open_tab("/")
  for _ in 0..2 { tab.click("Later shift") }
  expect (tab.attribute(css(".sock"), "style") else "").contains(" 42deg")
}
