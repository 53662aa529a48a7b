// What older games saved under "logbook", for the tests that open it.
import test_tabs { BrowserTab, open_blank_tab }

// This has a three-star plan for Overtime 1, which was shift 9 before there were nights.
pub const from_before_nights = [
  `{"last_opened":9,"entries":[[9,{"stars":3,"aims":[{"siding":"g","push":121},`,
  `{"siding":"b","push":194},{"siding":"i","push":179},{"siding":"i","push":109},`,
  `{"siding":"b","push":118},{"siding":"b","push":112},{"siding":"g","push":111},`,
  `{"siding":"i","push":100}]}]]}`,
].join("")

// A push couldn't yet keep the later releases. This is the Night 2 answer, with "d135" for wagon 4.
pub const from_before_kept_releases = [
  `{"last_opened":1,"entries":[],"last_night":10,"nights":[[10,{"stars":2,"aims":[`,
  `{"siding":"e","push":110},{"siding":"f","push":110},{"siding":"e","push":100},`,
  `{"siding":"d","push":135}],"later":[`,
  `{"pulled":"e","aims":[{"siding":"f","push":100},{"siding":"d","push":112}]},`,
  `{"pulled":"f","aims":[{"siding":"d","push":108},{"siding":"d","push":104}]}]}]]}`,
].join("")

// Everything was still under one key. This is the Night 2 answer, with "e240" for wagon 3, which
// sets releases 2 and 3 aside.
pub const from_before_notes = [
  `{"last_opened":1,"entries":[],"last_night":10,"nights":[[10,{"stars":3,"aims":[`,
  `{"siding":"e","push":110},{"siding":"f","push":110},{"siding":"e","push":240},`,
  `{"siding":"d","push":115}],"later":[],"aside":[`,
  `{"release":{"pulled":"e","aims":[{"siding":"f","push":100},{"siding":"d","push":112}]},`,
  `"string":[1,3]},`,
  `{"release":{"pulled":"f","aims":[{"siding":"d","push":108},{"siding":"d","push":104}]},`,
  `"string":[2,1]}]}]]}`,
].join("")

pub fn open_older_game(logbook: Str) -> BrowserTab {
  tab = open_blank_tab()
  tab.store(:local, "logbook", logbook)
  tab.visit("/")
  tab
}
