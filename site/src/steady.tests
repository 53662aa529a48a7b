import test_tabs { BrowserTab, css, open_blank_tab, wait }
import ./picture/geometry { width }
import ./player { choose, plan_shown, play_moves, push_in, releases, set_aside }
import ./rules/samples { night_solutions }

with test_tabs

fn night_two_on_a_phone() -> BrowserTab {
  tab = open_blank_tab()
  tab.add_touch_screen()
  tab.visit("/")
  choose(tab, "Night 2")
  play_moves(tab, night_solutions[1])
  tab
}

// Where a point of the picture is on the page just now. A finger stays there if the picture moves.
fn spot_of(tab: BrowserTab, x: F64, y: F64) -> (F64, F64) {
  (yard, page) = (tab.bounding_box(css("#yard")), tab.bounding_box(css("html")))
  scale = yard.width / width
  (yard.x - page.x + x * scale, yard.y - page.y + y * scale)
}

// F's rails are at y = 417, and 120 m is at x = 818.
test "on a narrow phone, a tap that slips on a wagon's own siding changes only its push" {
  set_time_limit(120s)
  is_finger = each(false, true)
  tab = night_two_on_a_phone()
  tab.resize(320, 800)
  tab.tap("Release 2 from E")
  wait(2s)
  tab.scroll_by(css("#camera"), -150.0, 0.0)
  (x, y) = spot_of(tab, 818.0, 404.0)
  if is_finger {
    tab.finger_down(css("html"), x, y)
    tab.finger_move(css("html"), x + 2.0, y)
    tab.finger_up()
  } else {
    tab.point_at(css("html"), x, y)
    tab.pointer_down()
    tab.point_at(css("html"), x + 2.0, y)
    tab.pointer_up()
  }

  expect plan_shown(tab) == "f44 d112" and set_aside(tab) == ["Release 3 from F"]
  push_in(tab, 2, 1, 100)
  expect releases(tab).size == 3 and set_aside(tab) == []
}

// The drag sets releases aside, drops them, brings them back, and outlasts the camera's pause. A
// page that's scrolled to its foot would move as it got shorter.
test "the picture holds still through a drag, at any width, whatever the page says meanwhile" {
  set_time_limit(120s)
  window_width = each(320, 360, 480, 896, 1280)
  tab = night_two_on_a_phone()
  tab.set_reduced_motion(true)
  tab.resize(window_width, if window_width < 896 { 900 } else { 650 })
  for scroll in [-2000.0, 2000.0] {
    for step in ["Earlier shift", "Later shift", "Release 2 from E"] { tab.click(step) }
    tab.scroll_by(css(".bar"), 0.0, scroll)
    tab.point_at(css("#yard"), 1000.0, 404.0)
    still = tab.bounding_box(css("#yard"))
    tab.pointer_down()
    for (x, y, siding, open) in [
      (818.0, 404.0, "F", 2),
      (900.0, 359.0, "E", 2),
      (818.0, 404.0, "F", 2),
      (1000.0, 404.0, "F", 3),
    ] {
      tab.point_at(css("#yard"), x, y)
      wait(500ms)
      expect tab.bounding_box(css("#yard")) == still
      expect tab.texts(css(".sign.chosen")) == [siding]
      expect releases(tab).size - set_aside(tab).size == open
    }

    tab.pointer_up()
    expect tab.bounding_box(css("#yard")) == still
  }
}

test "the picture stays where it was after a tap, so that another goes to the same place" {
  set_time_limit(120s)
  tab = night_two_on_a_phone()
  for window_width in 320..=400 by 20 {
    tab.resize(window_width, 1400)
    for (release, wagon, push, was) in [(1, 3, 240, 100), (2, 1, 45, 100)] {
      push_in(tab, release, wagon, was)
      top = tab.bounding_box(css("#yard")).y
      tab.type("Push", "{push}")
      expect tab.has_text(css(".brief"), "set aside") and tab.bounding_box(css("#yard")).y == top
      tab.type("Push", "{was}")
    }
  }
}
