import test_tabs { BrowserTab, css }
import ../player {
  finish_night_two, night_two_releases, open_on, plan_shown, play_moves, release_shown,
  release_to_report, releases, set_aside, stars_shown,
}
import ../rules/samples { night_solutions }

with test_tabs

fn on_offer(tab: BrowserTab) -> List<Text> { tab.texts(css(".pulls button:enabled")) }

test "a pulled wagon is planned afresh, with the standing wagons in view" {
  tab = open_on("Night 1")
  play_moves(tab, "e100 c108 g113")
  expect tab.count(css(".earned")) == 0 and tab.texts(css(".gap")) == ["Gap: wagon 2, 4.9 m"]
  expect on_offer(tab) == ["Pull C", "Pull E"] and tab.texts(css(".pulls small"))[6] == "Empty"

  play_moves(tab, "pull e")
  expect tab.texts(css(".name")) == ["1 Kelp"] and tab.texts(css(".shove")) == ["No siding"]
  expect tab.texts(css(".wagon")) == ["2", "1"] and tab.count(css(".verdict")) == 0
  expect tab.count(css(".placed-engine")) == 1 and tab.count(css(".buffer")) == 8

  play_moves(tab, "c118")
  expect tab.texts(css(".ticket h3"))
    == ["C Departed after release 2", "G Departed after release 1"]
  expect tab.texts(css(".totals")) == ["2 of 2 trains away, 0 bumps, 0 gaps"]
  expect stars_shown(tab) == 3 and tab.count(css(".pulls")) == 0
  tab.click("Change the plan")
  expect tab.texts(css(".verdict")) == ["Coupled"] and tab.count(css(".stale")) == 0
}

test "a pulled wagon is still damaged, and takes its bump into its train" {
  tab = open_on("Night 1")
  play_moves(tab, "e160 c119 g113, pull e")
  expect tab.texts(css(".wagon.damaged")) == ["1"]
  play_moves(tab, "c113")
  expect tab.texts(css(".wagon.damaged")) == ["1"] and tab.count(css(".report .earned")) == 2
  expect tab.texts(css(".ticket:nth-of-type(1) > *"))
    == ["C Departed after release 2", "Coral, Kelp", "Bump: wagon 1 into buffer stop E, 9.8 km/h"]
}

test "the report says when a shift has gone over its booking" {
  tab = open_on("Night 1")
  play_moves(tab, "e100 c119 g113, pull e, g130, pull g, c113")
  expect tab.count(css(".report .earned")) == 1
  expect tab.texts(css(".late")) == ["3 releases, booked for 2"]
}

test "no pull is offered after the fourth release" {
  tab = open_on("Night 1")
  play_moves(tab, "e100 c119 g113, pull e, e100, pull e, e100, pull e, e100")
  tab.press("e")
  expect tab.count(css(".report")) == 1 and tab.count(css(".pulls, .earned")) == 0
}

test "the page names the wagon that blocks a pull, and shows it holding its switch" {
  tab = open_on("Running on empty")
  play_moves(tab, "g195 f80 b119 d100")
  tab.press("g")
  expect on_offer(tab) == ["Pull B", "Pull D", "Pull F"]
  expect tab.texts(css(".pulls small"))[6] == "Wagon 2 is in the way"
  play_moves(tab, "pull d")
  expect tab.texts(css(".held")) == ["6", "6"]
}

test "one wagon can block two sidings" {
  tab = open_on("All arms on deck")
  play_moves(tab, "i134 e260 a62 b55 g105 b236 i41 a88")
  expect on_offer(tab) == []
  expect tab.texts(css(".pulls small"))[..2] == ["Wagon 8 is in the way", "Wagon 8 is in the way"]
}

test "the nights can be played for three stars each, and lead on to overtime" {
  set_time_limit(120s)
  tab = open_on("Night 1")
  for solution in night_solutions {
    play_moves(tab, solution)
    expect stars_shown(tab) == 3
    tab.click("Next shift")
  }

  expect tab.texts(css("#shift")) == ["13. Overtime 1"]
}

test "each pull names its wagons, and one that's skipped leads to the release that was kept" {
  tab = finish_night_two()
  tab.click("Release 1")
  release_to_report(tab)
  expect on_offer(tab) == ["Pull D", "Pull E", "Pull F"]
  expect tab.texts(css(".pulls small"))[3..6] == ["Wagon 4", "Wagons 1, 3", "Wagon 2"]
  tab.press("e")
  expect tab.is_visible("Siding E is being drawn back over the hill.")
  tab.press("escape")
  expect release_shown(tab) == "Release 2 from E" and plan_shown(tab) == "f100 d112"
  expect releases(tab) == night_two_releases and set_aside(tab) == []
}
