// What a change to an earlier release does to the later ones. See also set_aside.tests.
import test_tabs { css }
import ./older_games { from_before_kept_releases, open_older_game }
import ./player {
  finish_night_two, night_two_releases, nose_of, open_on, play_moves, push_in, release_to_report,
  releases, stars_shown,
}
import ./rules/samples { night_solutions }

with test_tabs

test "the same plan and pull keep the later releases, and a different pull drops them" {
  tab = finish_night_two()
  tab.click("Release 1")
  play_moves(tab, "e110 f110 e100 d115, pull e")
  expect releases(tab) == night_two_releases and tab.texts(css(".shove"))[0] == "F · 10.0 km/h"
  tab.click("Release 1")
  play_moves(tab, "e110, pull f")
  expect releases(tab) == ["Release 1", "Release 2 from F"]
  expect tab.texts(css(".name")) == ["2 Ink"] and tab.texts(css(".shove")) == ["No siding"]
}

test "a softer push mends a bump, and keeps the later releases" {
  is_old = each(false, true)
  tab = if is_old { open_older_game(from_before_kept_releases) } else { open_on("Night 2") }
  if not is_old {
    play_moves(tab, "e110 f110 e100 d135, pull e, f100 d112, pull f, d108 d104")
    expect tab.texts(css(".ticket .bump")) == ["Bump: wagon 4 into engine D, 8.3 km/h"]
  }

  push_in(tab, 1, 4, 115)
  expect releases(tab) == night_two_releases
  tab.click(night_two_releases[2])
  expect tab.texts(css(".shove")) == ["D · 10.8 km/h", "D · 10.4 km/h"]
  expect stars_shown(tab) == 2
  release_to_report(tab)
  expect tab.texts(css(".totals")) == ["1 of 1 trains away, 0 bumps, 0 gaps"]
  expect stars_shown(tab) == 3
}

test "a kept release opens on the yard as the new push leaves it, and may score less" {
  tab = open_on("Night 1")
  play_moves(tab, night_solutions[0])
  push_in(tab, 1, 2, 100)
  tab.click("Release 2 from E")
  expect nose_of(tab, 2).to_fixed(1) == "198.0"
  release_to_report(tab)
  expect tab.texts(css(".ticket .bump")) == ["Bump: wagon 1 into wagon 2, 7.2 km/h"]
  expect tab.texts(css(".gap")) == ["Gap: wagon 1, 14.6 m"]
  expect tab.count(css(".report .earned")) == 1 and stars_shown(tab) == 3
}

test "another siding drops the later releases, even if it's put back" {
  tab = finish_night_two()
  tab.click("Release 1")
  expect tab.texts(css(".warning"))
    == ["Changing only a push keeps the later releases. Another siding or pull drops them."]
  for key in ["4", "c", "d"] { tab.press(key) }
  expect releases(tab) == ["Release 1"] and stars_shown(tab) == 3
  expect tab.count(css(".warning")) == 0
  tab.click("How to play")
  expect tab.has_text(css("dialog"), "Changing only a push keeps the later releases.")
}
