import test_tabs { BoundingBox, BrowserTab, css, open_blank_tab, wait }
import ./player { choose, finish_night_two, plan_shown, play_moves, push_in, releases, set_aside }

with test_tabs

type Pointer = mouse | finger

// This presses whatever is at a spot in the window.
fn press_at(tab: BrowserTab, pointer: Pointer, spot: (F64, F64)) {
  top = css(if tab.count(css("dialog")) > 0 { "dialog" } else { "html" })
  corner = tab.bounding_box(top)
  (x, y) = (spot.0 - corner.x, spot.1 - corner.y)
  match pointer {
    :mouse => {
      tab.point_at(top, x, y)
      tab.pointer_down()
      tab.pointer_up()
    }
    :finger => {
      tab.finger_down(top, x, y)
      tab.finger_up()
    }
  }
}

fn middle_of(box: BoundingBox) -> (F64, F64) { (box.x + box.width / 2.0, box.y + box.height / 2.0) }

// The game saved this while it kept everything under one key. It's the Night 2 answer, with "e240"
// for wagon 3.
const old_logbook = [
  `{"last_opened":1,"entries":[],"last_night":10,"nights":[[10,{"stars":3,"aims":[`,
  `{"siding":"e","push":110},{"siding":"f","push":110},{"siding":"e","push":240},`,
  `{"siding":"d","push":115}],"later":[],"aside":[`,
  `{"release":{"pulled":"e","aims":[{"siding":"f","push":100},{"siding":"d","push":112}]},`,
  `"string":[1,3]},`,
  `{"release":{"pulled":"f","aims":[{"siding":"d","push":108},{"siding":"d","push":104}]},`,
  `"string":[2,1]}]}]]}`,
].join("")

fn open_old_game() -> BrowserTab {
  tab = open_blank_tab()
  tab.store(:local, "logbook", old_logbook)
  tab.visit("/")
  tab
}

test "a double click in the roster opens a shift as it was left, and a later click aims" {
  set_time_limit(120s)
  is_old = each(false, true)
  tab = if is_old { open_old_game() } else { finish_night_two() }
  tab.resize(1920, 1080)
  if not is_old { push_in(tab, 1, 3, 240) }
  tab.click("Earlier shift")
  wait(1s)
  tab.click(css("#shift"))
  row = css(".roster button", showing: "10. Night 2")
  spot = middle_of(tab.bounding_box(row))
  tab.double_click(row)
  expect plan_shown(tab) == "e110 f110 e240 d115" and set_aside(tab).size == 2
  push_in(tab, 1, 3, 100)
  expect releases(tab).size == 3 and set_aside(tab) == []

  tab.press("1")
  wait(1s)
  press_at(tab, :mouse, spot)
  expect plan_shown(tab) == "h40 f110 e100 d115"
}

test "a double tap in the roster leaves the shift's plan alone" {
  set_time_limit(120s)
  tab = open_blank_tab()
  tab.add_touch_screen()
  tab.visit("/")
  tab.resize(820, 1180)
  for _ in 0..3 { tab.click("Later shift") }
  play_moves(tab, "d98 b180 b108 d84")
  choose(tab, "First light")
  wait(1s)
  tab.tap(css("#shift"))
  spot = middle_of(tab.bounding_box(css(".roster button:nth-child(4)")))
  for _ in 0..2 { press_at(tab, :finger, spot) }
  expect plan_shown(tab) == "d98 b180 b108 d84"
}

test "a double click on the roster's Close only closes it" {
  set_time_limit(120s)
  tab = finish_night_two()
  tab.resize(2560, 1300)
  tab.click("Release 1")
  tab.press("4")
  tab.click(css("#shift"))
  tab.double_click("Close")
  expect plan_shown(tab) == "e110 f110 e100 d115" and releases(tab).size == 3
  expect tab.count(css("dialog")) == 0
}
