import test_tabs { BrowserTab, css, open_tab }
import ./player { enter_plan }
import ./rules/aim { blank_aims }
import ./rules/roster { roster }
import ./rules/shift { Push }
import ./rules/tracks { Siding }

with test_tabs

test "a tab that was left open doesn't wipe out a plan that was made in another" {
  (busy, idle) = (open_tab("/"), open_tab("/"))
  enter_plan(busy, "c119 g113 c113")
  idle.click("Harder")
  busy.reload()
  expect busy.texts(css(".shove")) == ["C · 12.0 km/h", "G · 11.3 km/h", "C · 11.3 km/h"]
}

type Place = Int where 0 <= it < 3
type Step = send(Place, Siding) | push(Place, Push) | change_shift

fn open_number(tab: BrowserTab) -> Int {
  if tab.is_disabled("Earlier shift") { 1 } else { 2 }
}

fn card_text(aim: Aim) -> Text {
  siding = aim.siding else return "No siding"
  "{siding.letter()} · {aim.push / 10}.{aim.push % 10} km/h"
}

// Two tabs take turns at random, on the first two shifts.
test "every tab shows each wagon's latest siding and push, wherever they were chosen" (
  steps: [(Bool, Step); 8],
) {
  set_time_limit(120s)
  tabs = [open_tab("/"), open_tab("/")]
  var plans = roster[..2].map(duty => blank_aims(duty.shift))
  for (is_second, step) in steps {
    tab = tabs[Int(is_second)]
    number = open_number(tab)
    match step {
      :send(place, siding) => {
        tab.press("{place + 1}")
        tab.click("Siding {siding.letter()}")
        plans[number - 1][place].siding = siding
      }
      :push(place, push) => {
        tab.press("{place + 1}")
        tab.type("Push", "{push}")
        plans[number - 1][place].push = push
      }
      :change_shift => tab.click(if number == 1 { "Later shift" } else { "Earlier shift" })
    }

    for shown in tabs {
      expect shown.texts(css(".shove")) == plans[open_number(shown) - 1].map(card_text)
    }
  }
}
