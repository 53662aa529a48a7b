import test_tabs { css, open_tab }
import ./older_games { open_older_game }
import ./player { release_plan }
import ./rules/samples { solutions }

with test_tabs

test "the whole roster can be played for three stars a shift, and leads on to the nights" {
  set_time_limit(120s)
  tab = open_tab("/")
  for solution in solutions {
    release_plan(tab, solution)
    tab.click("Skip to the report")
    tab.click("Next shift")
  }

  expect tab.texts(css("#shift")) == ["9. Night 1"] and tab.count(css(".verdict")) == 0
  tab.click(css("#shift"))
  expect tab.count(css(".roster button")) == 13 and tab.count(css(".roster .earned")) == 24
}

test "a shift is picked from the roster, and says what its wind will do" {
  tab = open_tab("/")
  expect tab.is_disabled("Earlier shift") and tab.texts(css(".wind")) == ["Still air"]
  tab.click(css("#shift"))
  tab.click(css(".roster button", showing: "Sea breeze"))
  expect tab.texts(css(".wind")) == ["Headwind Empties fall 9% short"]
  for _ in 0..3 { tab.click("Later shift") }
  expect tab.texts(css(".wind")) == ["Strong tailwind Empties roll 23% further"]
}

test "the roster offers the next overtime shift once one has been passed" {
  tab = open_older_game(`{"entries":[[12,{"stars":0}],[9,{"stars":1}]]}`)
  tab.click(css("#shift"))
  expect tab.texts(css(".roster .title"))[8..].join(", ")
    == "9. Night 1, 10. Night 2, 11. Night 3, 12. Night 4, 13. Overtime 1, 14. Overtime 2, 16. Overtime 4"
}
