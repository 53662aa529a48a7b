import json
import test_tabs { BrowserTab, css, open_blank_tab, open_tab }

with test_tabs

test "a shift opens with its wagons on the hill, and its orders in the sidings" {
  tab = open_tab("/")
  expect tab.texts(css("[role=tab] .name")) == ["1 Coral", "2 Kelp", "3 Ink"]
  expect tab.texts(css(".orders li")) == ["C Coral, Ink at 215 m", "G Kelp at 205 m"]
  expect tab.texts(css(".wagon")) == ["1", "2", "3"]
  expect tab.count(css(".placed-engine")) == 2 and tab.count(css(".buffer")) == 7

  // The ink's place is from 195 to 205 m, and 200 m is at 290 + 200 * 4.4.
  expect tab.attribute(css(".outline:has(.ink)"), "transform")
    == "translate(1170.0 282.0) rotate(0.0) scale(1.00 1)"
}

test "the controls change the selected wagon, and no other" {
  tab = open_tab("/")
  tab.click(css("[role=tab]", showing: "Kelp"))
  tab.click("Siding G")
  tab.type("Push", "120")
  tab.click("Harder")
  expect tab.texts(css(".shove")) == ["No siding", "G · 12.1 km/h", "No siding"]
  expect tab.texts(css(".peg")) == ["2"] and tab.texts(css(".sign.chosen")) == ["G"]
}

// From 12 km/h a loaded wagon rolls 231 m, and it's under 6 km/h for the last 27.8 of them.
test "the forecast gives the gentle stretch" {
  tab = open_tab("/")
  tab.type("Push", "120")
  expect tab.texts(css(".forecast")) == ["gentle from 204 to 231 m in still air"]
}

test "a push stops at its limits" {
  tab = open_tab("/")
  tab.click("Siding A")
  tab.type("Push", "40")
  tab.click("Softer")
  expect tab.texts(css(".shove"))[0] == "A · 4.0 km/h"
  tab.type("Push", "260")
  tab.click("Harder")
  expect tab.texts(css(".shove"))[0] == "A · 26.0 km/h"
}

// 203.7 m is at x = 290 + 203.7 × 4.4, and 231.4 m is at x = 1308.
test "the green stretch is drawn where the forecast says" {
  tab = open_tab("/")
  tab.click("Siding G")
  tab.type("Push", "120")
  path = tab.attribute(css("path.gentle"), "d") else panic("no stretch is drawn")
  numbers = path.split(' ').list().filter_map(word => word.to_float())
  expect (numbers[0] - 1186.0).abs() < 3.0 and numbers[1] == 462.0
  expect (numbers[numbers.size - 2] - 1308.0).abs() < 3.0
}

fn open_at(number: Int) -> BrowserTab {
  tab = open_blank_tab()
  tab.store(:local, "logbook/opened", json.fill(`{"opened":?}`, number))
  tab.visit("/")
  tab
}

test "an overtime shift may have just two trains" {
  tab = open_at(82)
  expect tab.texts(css("#shift")) == ["82. Overtime 70"]
  expect tab.texts(css(".wind b")) == ["Strong tailwind"]
  expect tab.texts(css(".name")).join(", ") == "1 Kelp, 2 Kelp, 3 Coral, 4 Pearls, 5 Kelp, 6 Coral"
  expect tab.texts(css(".orders li"))
    == ["G Coral, Kelp, Coral at 180 m", "I Kelp, Kelp, Pearls at 178 m"]
}

test "an overtime shift may have just one train" {
  tab = open_at(586)
  expect tab.texts(css("#shift")) == ["586. Overtime 574"]
  expect tab.texts(css(".wind b")) == ["Still air"] and tab.count(css(".name")) == 3
  expect tab.texts(css(".orders li")) == ["B Coral, Empty van, Coral at 172 m"]
}
