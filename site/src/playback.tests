import test_tabs { BrowserTab, css, open_tab, wait }
import ./picture/geometry { Point, meters_at, point_on, width }
import ./player { open_on, play_moves, release_plan, x_of }
import ./rules/tracks { Siding }

with test_tabs

fn time_shown(tab: BrowserTab) -> Int { tab.value("Time").to_int() else panic("not a number") }

test "the string can't be released until every wagon has a siding" {
  tab = open_tab("/")
  for siding in ["C", "G"] {
    expect tab.is_disabled("Next wagon")
    tab.click("Siding {siding}")
    expect not tab.is_visible("Release the string")
    tab.click("Next wagon")
  }

  tab.click("Siding C")
  expect tab.is_visible("Release the string")
}

test "a run can be paused, hurried and played again" {
  tab = open_tab("/")
  release_plan(tab, "c119 g113 c113")
  wait(2s)
  tab.click("Pause")
  paused_at = time_shown(tab)
  expect 120 <= paused_at <= 160
  wait(2s)
  expect time_shown(tab) == paused_at

  tab.click("Fast forward")
  tab.click("Play")
  wait(8s)
  expect tab.is_disabled("Skip to the report")
  tab.click("Play")
  expect time_shown(tab) == 0
}

// The coral reaches switch 1 after about 9 seconds, and has cleared it after about 14.
test "a switch is drawn held under a wagon, and is thrown once that has cleared it" {
  tab = open_tab("/")
  release_plan(tab, "c119 g113 c113")
  tab.type("Time", "110")
  expect tab.texts(css(".switch.held")) == ["1"] and tab.texts(css(".plate.held")) == ["1"]
  expect tab.attribute(css(".switch", text: "1"), "data-side") == "left"
  tab.type("Time", "160")
  expect tab.texts(css(".switch.held")) == ["3"]
  expect tab.attribute(css(".switch", text: "1"), "data-side") == "right"
}

test "a wagon comes to rest on its outline" {
  tab = open_tab("/")
  outline = tab.attribute(css(".outline:has(.ink)"), "transform")
  release_plan(tab, "c119 g113 c113")
  tab.click("Skip to the report")
  expect tab.attribute(css(".wagon", text: "3"), "transform") == outline
}

test "leaving a run halfway keeps the plan, and the next release starts afresh" {
  tab = open_tab("/")
  release_plan(tab, "c119 g113 c113")
  wait(3s)
  tab.click("Change the plan")
  expect tab.texts(css(".shove")) == ["C · 11.9 km/h", "G · 11.3 km/h", "C · 11.3 km/h"]
  tab.click("Release the string")
  expect time_shown(tab) == 0
}

// The coral would stop just past 230 m. With 15 m to go its speed is √(0.1 × 15) m/s, or 4.41 km/h,
// which is shown rounded up.
test "the log tells each meeting once it has happened, and not before" {
  tab = open_tab("/")
  release_plan(tab, "c119 a133 c113")
  tab.type("Time", "300")
  expect tab.count(css(".log .line")) == 0
  tab.click("Skip to the report")
  expect tab.texts(css(".log .line")) == [
    "Wagon 1 couples to engine C at 4.5 km/h.",
    "Wagon 2 touches buffer stop A at 3.9 km/h.",
    "Wagon 3 couples to wagon 1 at 4.4 km/h.",
  ]
  expect tab.count(css(".wagon.damaged")) == 0
}

test "a bump patches both wagons and alarms the octopus, until it's wound back" {
  tab = open_tab("/")
  release_plan(tab, "c119 g113 c140")
  tab.click("Skip to the report")
  expect tab.texts(css(".wagon.damaged")) == ["1", "3"]
  tab.type("Time", "780")
  expect tab.count(css(".callout.bump")) == 1 and tab.count(css(".octopus.alarmed")) == 1
  tab.type("Time", "500")
  expect tab.count(css(".wagon.damaged")) == 0 and tab.count(css(".octopus.alarmed")) == 0
}

test "the log says why a wagon went astray" {
  tab = open_tab("/")
  release_plan(tab, "c60 g220 c113")
  tab.click("Skip to the report")
  expect tab.texts(css(".log .stray"))[0] == "Wagon 2 goes astray: wagon 1 is still on switch 1."
}

test "a finished train goes out of the picture, and an unfinished one stays" {
  tab = open_tab("/")
  release_plan(tab, "c119 g40 a40")
  tab.click("Skip to the report")
  wait(6s)
  expect x_of(tab, 2) > 1440.0 + 22.0
  expect x_of(tab, 1) == 1214.0

  // The engines began 22 beyond their couplings, which were at x = 1236 on C, and x = 1192 on G.
  expect tab.count(css(`.placed-engine[transform^="translate(1258.0"]`)) == 1
  expect tab.count(css(`.placed-engine[transform^="translate(1214.0"]`)) == 0
}

test "back at the plan, each wagon says how it did, and that fades when its aim changes" {
  tab = open_tab("/")
  release_plan(tab, "c119 g90 c113")
  tab.click("Skip to the report")
  tab.click("Change the plan")
  expect tab.texts(css(".verdict")) == ["Coupled", "22.2 m short", "Coupled"]
  expect tab.texts(css(".trouble")) == ["22.2 m short"] and tab.count(css(".stale")) == 0
  tab.click(css("[role=tab]", showing: "Kelp"))
  tab.click("Harder")
  expect tab.texts(css(".stale")) == ["22.2 m short"]
}

// In its first second on the hill, a loaded wagon gains 0.54 km/h.
test "each wagon's speed is shown as it rolls" {
  tab = open_tab("/")
  release_plan(tab, "c119 g113 c113")
  tab.type("Time", "10")
  expect tab.texts(css(".speedometers b")) == ["1 → C", "2 → G", "3 → C"]
  expect tab.texts(css(".speed")) == ["12.5 km/h", "3.0 km/h", "3.0 km/h"]
}

test "a line in the log replays its moment" {
  tab = open_tab("/")
  release_plan(tab, "c119 g113 c140")
  tab.click("Skip to the report")
  tab.click(css(".log .bump"))
  expect tab.count(css(".callout.bump")) == 0
  wait(2s)
  expect tab.texts(css(".callout.bump")) == ["Bump! 9.4 km/h"]
}

// The pearls stop at 106 m, on switch 5, and are collected from there.
test "a switch stops being red once its wagon has been taken away" {
  tab = open_tab("/")
  tab.click("Later shift")
  release_plan(tab, "b65 f69 b66 i46")
  tab.click("Skip to the report")
  expect tab.texts(css(".held")) == ["5", "5"]
  wait(6s)
  expect x_of(tab, 3) > 1440.0
  expect tab.texts(css(".held")) == []
}

// An axle is drawn from 3 to 5.5 units above the middle of its track, and the rails are 6 apart.
fn expect_wheels_on_rails(tab: BrowserTab) {
  yard = tab.bounding_box(css("#yard"))
  scale = width / yard.width
  wheels = tab.bounding_boxes(css("#yard .wheel"))
  expect not wheels.is_empty()
  for wheel in wheels {
    axle = Point {
      x: (wheel.x + wheel.width / 2.0 - yard.x) * scale,
      y: (wheel.y + wheel.height / 2.0 - yard.y) * scale,
    }

    expect Siding.all.any(
      siding => 0.0 < point_on(:siding(siding), meters_at(axle.x)).y - axle.y < 8.5
    )
  }
}

// The van stops at 98 m, so engine A has to back down the ladder for it.
test "every wheel stays on the rails, even as an engine backs down the ladder" {
  set_time_limit(120s)
  tab = open_tab("/")
  for _ in 1..8 { tab.click("Later shift") }
  release_plan(tab, "i112 e187 a94 b119 g79 b198 i96 a96")
  tab.click("Skip to the report")
  at_rest = time_shown(tab)
  for tick in at_rest - 750..=at_rest + 300 by 150 {
    tab.type("Time", "{tick}")
    expect_wheels_on_rails(tab)
  }

  tab.type("Time", "{at_rest + 150}")
  expect tab.count(css(`.placed-engine[transform*="rotate(-2"]`)) == 1
}

// At the crest, the first wagon of a string is centered on x = 268, and the second on x = 224.
test "a pull is seen, moves only its own wagons, and ends at the next plan" {
  tab = open_on("Night 2")
  play_moves(tab, "e110 f110 e70 d115")
  start = [1, 2, 3].map(wagon => x_of(tab, wagon))
  tab.click("Pull E")
  expect [1, 2, 3].map(wagon => x_of(tab, wagon)) == start
  expect tab.attribute(css(".switch", text: "1"), "data-side") == "right"

  wait(1500ms)
  tab.press("a")
  expect 268.0 < x_of(tab, 1) < start[0] and 224.0 < x_of(tab, 3) < start[2]
  expect tab.is_visible("Skip the pull") and x_of(tab, 2) == start[1]

  wait(3s)
  expect [1, 2, 3].map(wagon => x_of(tab, wagon)) == [268.0, start[1], 224.0]
  expect tab.texts(css(".shove")) == ["No siding", "No siding"]
}

test "a pull stands even if the player leaves in the middle of it" {
  tab = open_on("Night 1")
  play_moves(tab, "e100 c108 g113")
  tab.click("Pull E")
  tab.click("Later shift")
  expect tab.texts(css(".wagon")) == ["1", "2", "3", "4"]
  tab.click("Earlier shift")
  expect tab.texts(css(".name")) == ["1 Kelp"]
}

// A buffer stop is at 245 m, which is x = 1368, and G's rails are at y = 462.
test "a siding's buffer stop is drawn once its train has gone, before any pull" {
  stop_g = css(`[transform="translate(1368.0 462.0)"] .buffer`)
  tab = open_on("Night 1")
  play_moves(tab, "c119 c113 g113")
  expect tab.count(stop_g) == 0
  wait(6s)
  expect tab.count(stop_g) == 1 and tab.count(css(".buffer")) == 8
  tab.type("Time", "100")
  expect tab.count(stop_g) == 0
  tab.click("Skip to the report")
  play_moves(tab, "pull c")
  expect tab.count(stop_g) == 1
}
