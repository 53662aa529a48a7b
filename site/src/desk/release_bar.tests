import test_tabs { css }
import ../player { open_on }

with test_tabs

test "each shift says how many releases it's booked for" {
  tab = open_on("All arms on deck")
  for booking in [
    "1 release", "2 releases", "3 releases", "2 releases", "3 releases", "1 release",
  ] {
    expect tab.texts(css(".booking b")) == ["Booked for {booking}"]
    tab.click("Later shift")
  }
}
