import test_tabs { BrowserTab, css, open_tab }
import ./player { open_on, play_moves, storage_of }

with test_tabs

// This takes the picture's own units, in which C's rails are at y = 282, and G's at y = 462.
fn click_at(tab: BrowserTab, x: F64, y: F64) {
  tab.point_at(css("#yard"), x, y)
  tab.pointer_down()
  tab.pointer_up()
}

test "a click on an outline aims the selected wagon there" {
  tab = open_tab("/")
  click_at(tab, 1236.0, 255.0)
  click_at(tab, 224.0, 300.0)
  click_at(tab, 1190.0, 462.0)
  expect tab.texts(css(".shove")) == ["C · 11.9 km/h", "G · 11.3 km/h", "No siding"]
}

test "a click on a peg only selects it, and a drag moves it until it's let go" {
  tab = open_tab("/")
  click_at(tab, 1236.0, 270.0)
  click_at(tab, 224.0, 300.0)
  click_at(tab, 1244.0, 300.0)
  expect tab.texts(css(".peg.selected")) == ["1"]
  expect tab.texts(css(".shove")) == ["C · 11.9 km/h", "No siding", "No siding"]

  tab.pointer_down()
  tab.point_at(css("#yard"), 1190.0, 480.0)
  tab.pointer_up()
  tab.point_at(css("#yard"), 900.0, 200.0)
  expect tab.texts(css(".shove")) == ["G · 11.3 km/h", "No siding", "No siding"]
}

test "a click on the sky, the octopus or the empty hill does nothing" {
  tab = open_tab("/")
  for (x, y) in [(1100.0, 60.0), (500.0, 530.0), (30.0, 340.0)] { click_at(tab, x, y) }
  expect tab.count(css(".peg")) == 0 and tab.texts(css(".wagon.selected")) == ["1"]
}

test "on a phone, a tap aims, but a swipe that scrolls the yard doesn't" {
  tab = open_tab("/")
  tab.resize(700, 800)
  tab.finger_down(css("#yard"), 1100.0, 275.0)
  expect tab.texts(css(".peg")) == ["1"]
  tab.finger_move(css("#yard"), 700.0, 275.0)
  tab.finger_up()
  expect tab.count(css(".peg")) == 0

  tab.finger_down(css("#yard"), 1100.0, 275.0)
  tab.finger_up()
  expect tab.texts(css(".sign.chosen")) == ["C"]
}

test "a drag that's interrupted by a key moves nothing more" {
  tab = open_tab("/")
  tab.point_at(css("#yard"), 1236.0, 270.0)
  tab.pointer_down()
  tab.press("2")
  tab.point_at(css("#yard"), 1000.0, 450.0)
  tab.pointer_up()
  expect tab.texts(css(".shove")) == ["C · 11.9 km/h", "No siding", "No siding"]
}

test "a drag that's still held when the shift changes leaves the new shift's plan alone" {
  tab = open_tab("/")
  tab.click("Later shift")
  tab.click("Siding B")
  tab.click("Earlier shift")
  tab.point_at(css("#yard"), 1236.0, 270.0)
  tab.pointer_down()
  tab.press_in("Later shift", "enter")
  tab.point_at(css("#yard"), 1230.0, 270.0)
  tab.pointer_up()
  expect tab.texts(css(".shove"))[0] == "B · 16.0 km/h"
}

type Interruption = another_wagon | another_shift | release

test "once its wagon isn't the one being planned, a drag saves nothing, however it ends" {
  set_time_limit(120s)
  (interruption, is_canceled) = (each(Interruption.all), each(false, true))
  tab = open_tab("/")
  for key in ["2", "g", "3", "c", "1"] { tab.press(key) }
  tab.finger_down(css("#yard"), 1100.0, 275.0)
  expect tab.texts(css(".peg")) == ["1", "2", "3"]
  match interruption {
    :another_wagon => tab.press("n")
    :another_shift => tab.press_in("Later shift", "enter")
    :release => tab.press("r")
  }

  before = storage_of(tab)
  if is_canceled {
    tab.cancel_touch()
  } else {
    tab.finger_move(css("#yard"), 1110.0, 275.0)
    tab.finger_up()
  }

  expect storage_of(tab) == before
}

test "a tap pulls a siding, and a swipe across an earlier release doesn't drop the later one" {
  set_time_limit(120s)
  tab = open_on("Night 1")
  tab.resize(700, 1000)
  play_moves(tab, "e100 c108 g113")
  tab.tap("Pull E")
  tab.tap("Skip the pull")
  play_moves(tab, "c118")
  tab.tap("Release 1")
  before = storage_of(tab)
  tab.finger_down(css("#yard"), 1100.0, 275.0)
  expect tab.texts(css(".sign.chosen")) == ["C"]
  tab.finger_move(css("#yard"), 700.0, 275.0)
  tab.finger_up()
  expect storage_of(tab) == before
}

test "a drag that's still held when the release changes leaves that one's plan alone" {
  set_time_limit(120s)
  tab = open_on("Night 1")
  play_moves(tab, "e100 c108 g113, pull e")
  tab.point_at(css("#yard"), 1236.0, 270.0)
  tab.pointer_down()
  tab.press(",")
  before = storage_of(tab)
  tab.point_at(css("#yard"), 1000.0, 450.0)
  tab.pointer_up()
  expect tab.texts(css(".shove"))[0] == "E · 10.0 km/h" and storage_of(tab) == before
}

// E's rails are at y = 372.
test "a drag drops the later release only if it's let go on another siding" {
  set_time_limit(120s)
  tab = open_on("Night 1")
  play_moves(tab, "e100 c108 g113, pull e, c118")
  tab.click("Release 1")
  for (last_y, card, releases) in [(359.0, "E · 11.9 km/h", 2), (449.0, "G · 11.9 km/h", 1)] {
    tab.point_at(css("#yard"), 1000.0, 359.0)
    tab.pointer_down()
    tab.point_at(css("#yard"), 1100.0, 404.0)
    expect tab.texts(css(".sign.chosen")) == ["F"]
    tab.point_at(css("#yard"), 1236.0, last_y)
    tab.pointer_up()
    expect tab.texts(css(".shove"))[0] == card
    expect tab.count(css(".releases [role=tab]")) == releases
  }
}

test "a swipe doesn't drop the releases that are set aside" {
  set_time_limit(120s)
  tab = open_on("Night 2")
  tab.resize(700, 1000)
  play_moves(tab, "e110 f110 e100 d115, pull e, f100 d112, pull f")
  tab.tap("Release 1")
  tab.press("3")
  tab.type("Push", "240")
  expect tab.has_text(css(".brief"), "set aside")
  before = storage_of(tab)
  for (y, siding) in [(275.0, "C"), (359.0, "E")] {
    tab.finger_down(css("#yard"), 1000.0, y)
    expect tab.texts(css(".sign.chosen")) == [siding] and storage_of(tab) != before
    tab.cancel_touch()
    expect storage_of(tab) == before
  }
}
