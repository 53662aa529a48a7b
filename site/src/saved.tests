import random
import test_tabs { BrowserTab, css, open_tab }
import ./player { enter_plan }
import ./rules/aim { blank_aims }
import ./rules/roster { roster }
import ./rules/tracks { Siding }

with test_tabs

test "a tab that was left open doesn't wipe out a plan that was made in another" {
  (busy, idle) = (open_tab("/"), open_tab("/"))
  enter_plan(busy, "c119 g113 c113")
  idle.click("Harder")
  busy.reload()
  expect busy.texts(css(".shove")) == ["C · 12.0 km/h", "G · 11.3 km/h", "C · 11.3 km/h"]
}

fn open_number(tab: BrowserTab) -> Int {
  if tab.is_disabled("Earlier shift") { 1 } else { 2 }
}

fn card_text(aim: Aim) -> Text {
  siding = aim.siding else return "No siding"
  "{siding.letter()} · {aim.push / 10}.{aim.push % 10} km/h"
}

// Two tabs take turns at random, on the first two shifts. It's one long session, since opening tabs
// is slow.
test "every tab shows each wagon's latest siding and push, wherever they were chosen" {
  set_time_limit(120s)
  tabs = [open_tab("/"), open_tab("/")]
  var plans = roster[..2].map(duty => blank_aims(duty.shift))
  var rng = random.new(1)
  for _ in 0..100 {
    tab = tabs[rng.below(2)]
    (number, place) = (open_number(tab), rng.below(3))
    tab.press("{place + 1}")
    match rng.below(3) {
      0 => {
        siding = Siding.all[rng.below(Siding.all.size)]
        tab.click("Siding {siding.letter()}")
        plans[number - 1][place].siding = siding
      }
      1 => {
        push = rng.between(40, 260)
        tab.type("Push", "{push}")
        plans[number - 1][place].push = push
      }
      else => tab.click(if number == 1 { "Later shift" } else { "Earlier shift" })
    }

    for shown in tabs {
      expect shown.texts(css(".shove")) == plans[open_number(shown) - 1].map(card_text)
    }
  }
}

test "a plan can be made while the storage is full, and is saved once there's room" {
  tab = open_tab("/")
  tab.set_storage_full(true)
  enter_plan(tab, "c119 g113 c113")
  expect tab.is_visible("Release the string")
  tab.set_storage_full(false)
  tab.click("Harder")
  tab.reload()
  expect tab.texts(css(".shove")) == ["C · 11.9 km/h", "G · 11.3 km/h", "C · 11.4 km/h"]
}

test "a change to one wagon keeps the others as they were saved, even if this tab hasn't heard" {
  (busy, deaf) = (open_tab("/", browser: "other"), open_tab("/"))
  enter_plan(busy, "c90 g113 c113")
  deaf.store(:local, "logbook", busy.stored(:local, "logbook"), is_heard: false)
  deaf.click("Siding A")
  deaf.reload()
  expect deaf.texts(css(".shove")) == ["A · 9.0 km/h", "G · 11.3 km/h", "C · 11.3 km/h"]
}
