// What older games saved under "logbook", and how this one opens it.
import json
import test_tabs { BrowserTab, css, open_blank_tab, open_tab }
import ./player { enter_plan, plan_shown, play_moves, release, release_to_report, stars_shown }

with test_tabs

// This has a three-star plan for Overtime 1, which was shift 9 before there were nights.
pub const from_before_nights = [
  `{"last_opened":9,"entries":[[9,{"stars":3,"aims":[{"siding":"g","push":121},`,
  `{"siding":"b","push":194},{"siding":"i","push":179},{"siding":"i","push":109},`,
  `{"siding":"b","push":118},{"siding":"b","push":112},{"siding":"g","push":111},`,
  `{"siding":"i","push":100}]}]]}`,
].join("")

// A push couldn't yet keep the later releases. This is the Night 2 answer, with "d135" for wagon 4.
pub const from_before_kept_releases = [
  `{"last_opened":1,"entries":[],"last_night":10,"nights":[[10,{"stars":2,"aims":[`,
  `{"siding":"e","push":110},{"siding":"f","push":110},{"siding":"e","push":100},`,
  `{"siding":"d","push":135}],"later":[`,
  `{"pulled":"e","aims":[{"siding":"f","push":100},{"siding":"d","push":112}]},`,
  `{"pulled":"f","aims":[{"siding":"d","push":108},{"siding":"d","push":104}]}]}]]}`,
].join("")

// Everything was still under one key. This is the Night 2 answer, with "e240" for wagon 3, which
// sets releases 2 and 3 aside.
pub const from_before_notes = [
  `{"last_opened":1,"entries":[],"last_night":10,"nights":[[10,{"stars":3,"aims":[`,
  `{"siding":"e","push":110},{"siding":"f","push":110},{"siding":"e","push":240},`,
  `{"siding":"d","push":115}],"later":[],"aside":[`,
  `{"release":{"pulled":"e","aims":[{"siding":"f","push":100},{"siding":"d","push":112}]},`,
  `"string":[1,3]},`,
  `{"release":{"pulled":"f","aims":[{"siding":"d","push":108},{"siding":"d","push":104}]},`,
  `"string":[2,1]}]}]]}`,
].join("")

pub fn open_older_game(logbook: Str) -> BrowserTab {
  tab = open_blank_tab()
  tab.store(:local, "logbook", logbook)
  tab.visit("/")
  tab
}

test "an overtime shift keeps what was saved before there were nights" {
  tab = open_older_game(from_before_nights)
  expect tab.texts(css("#shift")) == ["13. Overtime 1"] and stars_shown(tab) == 3
  expect tab.texts(css(".name")).join(", ")
    == "1 Coral, 2 Empty cage, 3 Empty cage, 4 Ink, 5 Kelp, 6 Kelp, 7 Kelp, 8 Coral"
  release(tab)
  tab.click("Skip to the report")
  expect tab.count(css(".report .earned")) == 3

  for _ in 0..4 { tab.click("Earlier shift") }
  expect tab.texts(css(".shove")) == ["No siding", "No siding", "No siding"]
  enter_plan(tab, "e100")
  tab.reload()
  expect tab.texts(css("#shift")) == ["9. Night 1"] and stars_shown(tab) == 0
  expect tab.texts(css(".shove"))[0] == "E · 10.0 km/h"

  for _ in 0..4 { tab.click("Later shift") }
  tab.reload()
  expect tab.texts(css(".shove"))[0] == "G · 12.1 km/h" and stars_shown(tab) == 3
}

test "a saved plan for the wrong number of wagons is set aside" {
  tab = open_older_game(`{"entries":[[1,{"stars":2,"aims":[{"siding":"a","push":99}]}]]}`)
  expect stars_shown(tab) == 2
  expect tab.texts(css(".shove")) == ["No siding", "No siding", "No siding"]
}

test "stars that an older game saves later still count, and it can't undo this one's saves" {
  tab = open_tab("/")
  play_moves(tab, "c119 g113 c140")
  tab.click("Change the plan")
  for (stars, best) in [(1, 2), (3, 3)] {
    tab.store(:local, "logbook", json.fill(`{"entries":[[1,{"stars":?}]]}`, stars))
    expect stars_shown(tab) == best and plan_shown(tab) == "c119 g113 c140"
  }
}

test "new stars are saved under a shift's number of today, and the older text is left alone" {
  one_star = from_before_nights.replace(`"stars":3`, `"stars":1`)
  tab = open_older_game(one_star)
  expect tab.texts(css("#shift")) == ["13. Overtime 1"] and stars_shown(tab) == 1
  expect plan_shown(tab) == "g121 b194 i179 i109 b118 b112 g111 i100"
  release_to_report(tab)
  expect tab.stored(:local, "logbook/stars/3/13") == `{"earned":[13,3]}`
  expect tab.stored(:local, "logbook") == one_star
  tab.reload()
  expect stars_shown(tab) == 3
  tab.click(css("#shift"))
  expect tab.texts(css(".roster .title")).last() == "14. Overtime 2"
}

test "a worse run saves the shift's best stars, even if an older game earned them" {
  tab = open_older_game(`{"entries":[[1,{"stars":3}]]}`)
  play_moves(tab, "c119 g90 c140")
  expect tab.stored_keys(:local).filter(key => key.contains("stars")) == ["logbook/stars/3/1"]
}

test "an older logbook opens even if it has an entry that no shift could have" {
  tab = open_older_game(
    `{"entries":[[9223372036854775807,{}],[1,{"stars":2}]],"nights":[[1,{"stars":3}]]}`
  )
  expect stars_shown(tab) == 2
}
