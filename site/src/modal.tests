import test_tabs { BoundingBox, BrowserTab, css, open_blank_tab, wait }
import ./older_games { from_before_notes, open_older_game }
import ./player {
  choose, finish_night_two, plan_shown, play_moves, push_in, releases, set_aside, storage_of,
}

with test_tabs

type Pointer = mouse | finger

// This presses whatever is at a spot in the window.
fn press_at(tab: BrowserTab, pointer: Pointer, spot: (F64, F64)) {
  top = css(if tab.count(css("dialog")) > 0 { "dialog" } else { "html" })
  corner = tab.bounding_box(top)
  (x, y) = (spot.0 - corner.x, spot.1 - corner.y)
  match pointer {
    :mouse => {
      tab.point_at(top, x, y)
      tab.pointer_down()
      tab.pointer_up()
    }
    :finger => {
      tab.finger_down(top, x, y)
      tab.finger_up()
    }
  }
}

fn middle_of(box: BoundingBox) -> (F64, F64) { (box.x + box.width / 2.0, box.y + box.height / 2.0) }

test "a double click in the roster opens a shift as it was left, and a later click aims" {
  set_time_limit(120s)
  is_old = each(false, true)
  tab = if is_old { open_older_game(from_before_notes) } else { finish_night_two() }
  tab.resize(1920, 1080)
  if not is_old { push_in(tab, 1, 3, 240) }
  tab.click("Earlier shift")
  wait(1s)
  tab.click(css("#shift"))
  row = css(".roster button", showing: "10. Night 2")
  spot = middle_of(tab.bounding_box(row))
  tab.double_click(row)
  expect plan_shown(tab) == "e110 f110 e240 d115" and set_aside(tab).size == 2
  push_in(tab, 1, 3, 100)
  expect releases(tab).size == 3 and set_aside(tab) == []

  tab.press("1")
  wait(1s)
  press_at(tab, :mouse, spot)
  expect plan_shown(tab) == "h40 f110 e100 d115"
}

test "a double tap in the roster leaves the shift's plan alone" {
  set_time_limit(120s)
  tab = open_blank_tab()
  tab.add_touch_screen()
  tab.visit("/")
  tab.resize(820, 1180)
  for _ in 0..3 { tab.click("Later shift") }
  play_moves(tab, "d98 b180 b108 d84")
  choose(tab, "First light")
  wait(1s)
  tab.tap(css("#shift"))
  spot = middle_of(tab.bounding_box(css(".roster button:nth-child(4)")))
  for _ in 0..2 { press_at(tab, :finger, spot) }
  expect plan_shown(tab) == "d98 b180 b108 d84"
}

test "a double click on the roster's Close only closes it" {
  set_time_limit(120s)
  tab = finish_night_two()
  tab.resize(2560, 1300)
  tab.click("Release 1")
  tab.press("4")
  tab.click(css("#shift"))
  tab.double_click("Close")
  expect plan_shown(tab) == "e110 f110 e100 d115" and releases(tab).size == 3
  expect tab.count(css("dialog")) == 0
}

// The first press is on a row, on Close or outside the dialog, depending on where the spot is.
test "whatever lies behind a dialog, the rest of a double press that closed it does nothing" {
  set_time_limit(120s)
  (opener, pointer) = (each(css("#shift"), "How to play"), each(Pointer.all))
  tab = open_older_game(from_before_notes)
  tab.resize(1100, 1000)
  yard = tab.bounding_box(css("#yard"))
  controls = ["Push", "Harder", "Siding A", "Later shift", css(".go")]
  spots = controls.map(control => middle_of(tab.bounding_box(control)))
    + [0.4, 0.6, 0.9].map(part => (yard.x + part * yard.width, yard.y + 0.7 * yard.height))
  tab.click(opener)
  wait(1s)
  close = middle_of(tab.bounding_box("Close"))
  tab.press("escape")
  var closed = 0
  for spot in spots + [close] {
    tab.click(opener)
    wait(1s)
    press_at(tab, pointer, spot)
    if tab.count(css("dialog")) > 0 {
      tab.press("escape")
    } else {
      closed += 1
      (shown, stored) = (tab.screen(), storage_of(tab))
      for slip in [0.0, 10.0] {
        wait(490ms)
        press_at(tab, pointer, (spot.0 + slip, spot.1))
        expect storage_of(tab) == stored and tab.screen() == shown
      }
    }

    wait(1s)
  }

  expect closed >= 5
}

test "a press counts if it's elsewhere, or more than half a second after the one that closed" {
  (pause, shift) = each((0ms, -60.0), (510ms, 0.0))
  tab = open_older_game(from_before_notes)
  spot = middle_of(tab.bounding_box("Siding B"))
  tab.click(css("#shift"))
  wait(1s)
  press_at(tab, :finger, (spot.0 + shift, spot.1))
  wait(pause)
  press_at(tab, :finger, spot)
  expect plan_shown(tab) == "b110 f110 e240 d115"
}
