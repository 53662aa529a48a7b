import test_tabs { css, open_tab }

with test_tabs

test "the yard has eight switches and nine sidings" {
  tab = open_tab("/")
  expect tab.texts(css(".switch")).join("") == "12345678"
  expect tab.texts(css(".sign")).join("") == "ABCDEFGHI"
}

test "the octopus has an arm on each lever" {
  tab = open_tab("/")
  expect tab.count(css(".arm")) == 8 and tab.count(css(".lever")) == 8
}
