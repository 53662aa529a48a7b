import test_tabs { css, open_tab }
import ./player { enter_plan }

with test_tabs

test "a tab that was left open doesn't wipe out a plan that was made in another" {
  (busy, idle) = (open_tab("/"), open_tab("/"))
  enter_plan(busy, "c119 g113 c113")
  idle.click("Harder")
  busy.reload()
  expect busy.texts(css(".shove")) == ["C · 12.0 km/h", "G · 11.3 km/h", "C · 11.3 km/h"]
}
