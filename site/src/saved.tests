import test_tabs { css, open_blank_tab, open_tab }
import ./player {
  enter_plan, finish_night_two, night_two_releases, plan_shown, play_moves, push_in, release_shown,
  releases, set_aside, stars_shown, storage_of,
}

with test_tabs

test "the open shift and each shift's plan outlast a reload" {
  tab = open_tab("/")
  enter_plan(tab, "c119")
  tab.click("Later shift")
  enter_plan(tab, "b195 f180 b119 f105")
  tab.reload()
  expect tab.texts(css(".shove"))[3] == "F · 10.5 km/h"
  tab.click(css("[role=tab]", showing: "Kelp"))
  tab.click("Earlier shift")
  expect tab.texts(css(".shove")) == ["C · 11.9 km/h", "No siding", "No siding"]
}

test "every plan and pull outlasts a reload, and another siding drops only the later releases" {
  tab = finish_night_two()
  tab.reload()
  expect tab.texts(css(".name")) == ["2 Ink", "1 Pearls"]
  expect tab.texts(css(".shove")) == ["D · 10.8 km/h", "D · 10.4 km/h"]
  tab.click("Release 1")
  expect tab.texts(css(".shove"))
    == ["E · 11.0 km/h", "F · 11.0 km/h", "E · 10.0 km/h", "D · 11.5 km/h"]
  for key in [",", "."] { tab.press(key) }
  expect tab.texts(css(".shove")) == ["F · 10.0 km/h", "D · 11.2 km/h"]
  expect tab.texts(css(".verdict")) == ["In no train", "Coupled"]
    and releases(tab) == night_two_releases

  tab.click("Siding G")
  expect releases(tab) == night_two_releases[..2]
  tab.reload()
  expect releases(tab) == night_two_releases[..2] and stars_shown(tab) == 3
  expect tab.texts(css(".shove")) == ["G · 10.0 km/h", "D · 11.2 km/h"]
}

test "a plan can be made while the storage is full, and is saved once there's room" {
  tab = open_tab("/")
  tab.set_storage_full(true)
  enter_plan(tab, "c119 g113 c113")
  warning = "Your changes couldn't be saved on this device."
  expect tab.is_visible("Release the string") and tab.is_visible(warning)
  tab.set_storage_full(false)
  tab.click("Harder")
  expect not tab.is_visible(warning)
  tab.reload()
  expect tab.texts(css(".shove")) == ["C · 11.9 km/h", "G · 11.3 km/h", "C · 11.4 km/h"]
}

test "what waited for room is saved with the next change, unless another window has a newer plan" {
  is_replanned = each(false, true)
  tab = open_tab("/")
  tab.set_storage_full(true)
  play_moves(tab, "c119 g113 c113")
  tab.click("Later shift")
  tab.set_storage_full(false)
  if is_replanned {
    other = open_tab("/", browser: "other")
    enter_plan(other, "a100 a100 a100")
    for key, text in storage_of(other) { tab.store(:local, key, text, is_heard: false) }
  }

  tab.click("Siding B")
  tab.reload()
  tab.click("Earlier shift")
  expect stars_shown(tab) == 3
  expect plan_shown(tab) == if is_replanned { "a100 a100 a100" } else { "c119 g113 c113" }
}

test "a save that can't be read is passed over, and its text is kept" {
  (key, kept_under) = each(("logbook", "logbook"), ("logbook/plans/1", "logbook/plans/1.unread"))
  tab = open_blank_tab()
  tab.store(:local, key, "[scribble")
  tab.visit("/")
  enter_plan(tab, "c119 g113 c113")
  tab.reload()
  expect plan_shown(tab) == "c119 g113 c113" and tab.stored(:local, kept_under) == "[scribble"
}

// This is the Night 2 answer, after wagon 1 has been changed to "f45" in release 2.
const night_two_notes: List<(Text, Text)> = [
  ("logbook/opened", `{"opened":10}`),
  ("logbook/stars/3/10", `{"earned":[10,3]}`),
  (
    "logbook/plans/10",
    [
      `{"planned":[10,{"aims":[{"siding":"e","push":110},{"siding":"f","push":110},`,
      `{"siding":"e","push":100},{"siding":"d","push":115}],`,
      `"later":[{"pulled":"e","aims":[{"siding":"f","push":45},{"siding":"d","push":112}]}],`,
      `"aside":[{"release":{"pulled":"f","aims":[{"siding":"d","push":108},`,
      `{"siding":"d","push":104}]},"string":[2,1]}]}]}`,
    ].join(""),
  ),
]

test "a night's play is saved as just these three notes" {
  tab = finish_night_two()
  push_in(tab, 2, 1, 45)
  expect tab.stored_keys(:local).count(key => key.starts_with("logbook")) == 3
  for (key, text) in night_two_notes { expect tab.stored(:local, key) == text }
}

test "a fresh browser that's given those notes opens where that night was left" {
  tab = open_blank_tab()
  for (key, text) in night_two_notes { tab.store(:local, key, text) }
  tab.visit("/")
  expect tab.texts(css("#shift")) == ["10. Night 2"] and stars_shown(tab) == 3
  expect release_shown(tab) == "Release 2 from E" and plan_shown(tab) == "f45 d112"
  expect set_aside(tab) == ["Release 3 from F"]
  push_in(tab, 2, 1, 100)
  expect releases(tab) == night_two_releases and set_aside(tab) == []
}
