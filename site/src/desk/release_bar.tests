import test_tabs { BrowserTab, css, open_tab }
import ../player { open_on, play_moves, release }
import ../rules/samples { night_solutions }

with test_tabs

const all_three: List<Text> = ["Release 1", "Release 2 from E", "Release 3 from F"]

fn releases(tab: BrowserTab) -> List<Text> { tab.texts(css(".releases [role=tab]")) }
fn open_one(tab: BrowserTab) -> Text { tab.texts(css(".releases [aria-selected=true]"))[0] }

fn finish_night_two() -> BrowserTab {
  tab = open_on("Night 2")
  play_moves(tab, night_solutions[1])
  tab
}

test "each shift says how many releases it's booked for" {
  tab = open_on("All arms on deck")
  for booking in [
    "1 release", "2 releases", "3 releases", "2 releases", "3 releases", "1 release",
  ] {
    expect tab.texts(css(".booking b")) == ["Booked for {booking}"]
    tab.click("Later shift")
  }
}

test "every plan and pull outlasts a reload, and a change drops only the later releases" {
  tab = finish_night_two()
  tab.reload()
  expect tab.texts(css(".name")) == ["2 Ink", "1 Pearls"]
  expect tab.texts(css(".shove")) == ["D · 10.8 km/h", "D · 10.4 km/h"]
  tab.click("Release 1")
  expect tab.texts(css(".shove"))
    == ["E · 11.0 km/h", "F · 11.0 km/h", "E · 10.0 km/h", "D · 11.5 km/h"]
  for key in [",", "."] { tab.press(key) }
  expect tab.texts(css(".shove")) == ["F · 10.0 km/h", "D · 11.2 km/h"]
  expect tab.texts(css(".verdict")) == ["In no train", "Coupled"] and releases(tab) == all_three

  tab.click("Harder")
  expect releases(tab) == all_three[..2]
  tab.reload()
  expect releases(tab) == all_three[..2] and tab.count(css("#shift .earned")) == 3
  expect tab.texts(css(".shove")) == ["F · 10.1 km/h", "D · 11.2 km/h"]
}

test "the same plan and pull keep the later releases, and a different pull drops them" {
  tab = finish_night_two()
  tab.click("Release 1")
  play_moves(tab, "e110 f110 e100 d115, pull e")
  expect releases(tab) == all_three and tab.texts(css(".shove"))[0] == "F · 10.0 km/h"
  tab.click("Release 1")
  play_moves(tab, "e110, pull f")
  expect releases(tab) == ["Release 1", "Release 2 from F"]
  expect tab.texts(css(".name")) == ["2 Ink"] and tab.texts(css(".shove")) == ["No siding"]
}

test "a tab leaves a release that another has dropped, even in the middle of its run" {
  watching = finish_night_two()
  watching.click("Change the plan")
  release(watching)
  other = open_tab("/")
  other.click("Release 1")
  expect open_one(watching) == all_three[2]
  other.click("Softer")
  expect releases(watching) == ["Release 1"] and watching.texts(css(".shove"))[0] == "E · 10.9 km/h"

  play_moves(other, "e110, pull f")
  expect releases(watching).size == 2 and open_one(watching) == "Release 1"
}

test "a run whose plan another tab has changed offers no pull" {
  watching = open_on("Night 1")
  play_moves(watching, "e100 c108 g113")
  open_tab("/").click("Siding A")
  watching.press("e")
  expect watching.count(css(".outdated")) == 1 and watching.count(css(".pulls")) == 0
  expect releases(watching) == ["Release 1"]
}

test "a tab that hasn't heard of a change can't pull its old plan back" {
  (busy, deaf) = (open_tab("/", browser: "other"), open_tab("/"))
  play_moves(deaf, "c119 g113 e100")
  play_moves(busy, "c119 g113 a100")
  deaf.store(:local, "logbook", busy.stored(:local, "logbook"), is_heard: false)
  deaf.click("Pull E")
  expect releases(deaf) == ["Release 1"] and deaf.texts(css(".shove"))[2] == "A · 10.0 km/h"
}
