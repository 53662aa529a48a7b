import test_tabs { css, open_tab }
import ./player { open_on, play_moves, release_plan }

with test_tabs

test "the yard has eight switches and nine sidings" {
  tab = open_tab("/")
  expect tab.texts(css(".switch")).join("") == "12345678"
  expect tab.texts(css(".sign")).join("") == "ABCDEFGHI"
}

test "the octopus has an arm on each lever" {
  tab = open_tab("/")
  expect tab.count(css(".arm")) == 8 and tab.count(css(".lever")) == 8
}

test "the four nights have a moon, and the shifts on either side of them a sun" {
  tab = open_on("All arms on deck")
  for is_dark in [false, true, true, true, true, false] {
    expect tab.count(css(".moon")) == Int(is_dark) and tab.count(css(".sun")) == Int(not is_dark)
    tab.click("Later shift")
  }
}

test "no order of clicks breaks the page" {
  set_time_limit(120s)
  tab = open_tab("/")
  release_plan(tab, "c60 g220 c113")
  tab.run_random_steps(80)
}

test "no order of clicks breaks a shift of several releases" {
  set_time_limit(120s)
  tab = open_on("Night 2")
  play_moves(tab, "e110 f110 e100 d115, pull e, f100 d112")
  tab.run_random_steps(60)
}

// At first switch 1 lies right and switch 2 lies left. Their levers stand at x = 70 and x = 130.
test "a lever leans the way that its switch lies" {
  tab = open_tab("/")
  expect tab.attribute(css(".lever:nth-of-type(1)"), "d") == "M 70.0 570.0 L 87.9 529.8"
  expect tab.attribute(css(".lever:nth-of-type(2)"), "d") == "M 130.0 570.0 L 112.1 529.8"
}

// A clockwise turn swings the hanging sock to the left, toward the hill.
test "a headwind blows the windsock toward the hill" {
  tab = open_tab("/")
  for _ in 0..2 { tab.click("Later shift") }
  expect (tab.attribute(css(".sock"), "style") else "").contains(" 42deg")
}
