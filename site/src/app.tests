import test_tabs { css, open_tab }
import ./player { release_plan }

with test_tabs

test "the yard has eight switches and nine sidings" {
  tab = open_tab("/")
  expect tab.texts(css(".switch")).join("") == "12345678"
  expect tab.texts(css(".sign")).join("") == "ABCDEFGHI"
}

test "the octopus has an arm on each lever" {
  tab = open_tab("/")
  expect tab.count(css(".arm")) == 8 and tab.count(css(".lever")) == 8
}

test "no order of clicks breaks the page" {
  set_time_limit(120s)
  tab = open_tab("/")
  release_plan(tab, "c60 g220 c113")
  tab.run_random_steps(80)
}
