import test_tabs { css }
import ./older_games { from_before_kept_releases, open_older_game }
import ./player {
  finish_night_two, night_two_releases, open_on, play_moves, push_in, release_shown,
  release_to_report, releases, set_aside,
}

with test_tabs

test "releases that are set aside can't be opened, outlast a reload, and come back" {
  is_old = each(false, true)
  tab = if is_old { open_older_game(from_before_kept_releases) } else { finish_night_two() }
  push_in(tab, 1, 3, 240)
  tab.reload()
  tab.press(".")
  expect release_shown(tab) == "Release 1" and set_aside(tab) == night_two_releases[1..]
  expect tab.texts(css(".brief")) == [
    "Releases 2 and 3 are set aside. Siding E would hold wagon 1, but release 2 is for wagons 1 and 3. A change of push can bring them back.",
  ]

  push_in(tab, 1, 4, 115)
  push_in(tab, 1, 3, 95)
  expect releases(tab) == night_two_releases
    and set_aside(tab) == []
    and not tab.has_text(css(".brief"), "set aside")
  tab.press(".")
  expect tab.texts(css(".shove")) == ["F · 10.0 km/h", "D · 11.2 km/h"]
  tab.press(".")
  release_to_report(tab)
  expect tab.count(css(".report .earned")) == 3
}

test "a pull in the place of a release that's set aside drops it, even of the same siding" {
  tab = finish_night_two()
  push_in(tab, 2, 1, 45)
  expect set_aside(tab) == night_two_releases[2..] and tab.count(css(".warning")) == 1
  expect tab.has_text(
    css(".brief"),
    "Release 3 is set aside. Siding F would hold wagons 2, 1 and 3,",
  )
  release_to_report(tab)
  expect tab.has_text(css(".aside"), "bring it back. Any pull now drops what's set aside.")
  play_moves(tab, "pull f")
  expect tab.texts(css(".name")) == ["2 Ink", "1 Pearls", "3 Kelp"]
  expect tab.texts(css(".shove")) == ["No siding", "No siding", "No siding"]
  push_in(tab, 2, 1, 100)
  expect set_aside(tab) == night_two_releases[2..]
  release_to_report(tab)
  play_moves(tab, "pull f")
  expect tab.texts(css(".shove")) == ["No siding", "No siding"]
}

test "an earlier wagon's siding drops the releases that are set aside" {
  tab = finish_night_two()
  push_in(tab, 1, 3, 240)
  for key in ["4", "c", "d"] { tab.press(key) }
  push_in(tab, 1, 3, 100)
  expect releases(tab) == ["Release 1"]
}

test "the page says why a pull would be refused" {
  (title, moves, wagon, push, reason) = each(
    ("Night 1", "c119 e100 g113, pull e", 1, 40, "Siding E would be empty."),
    (
      "Running on empty",
      "g195 f90 b119 d100, pull g",
      2,
      80,
      "Wagon 2 would be in the way of pulling G.",
    ),
    ("First light", "c119 g40 c113, pull g", 2, 113, "No train would be waiting after release 1."),
  )
  tab = open_on(title)
  play_moves(tab, moves)
  push_in(tab, 1, wagon, push)
  expect set_aside(tab).size == 1 and tab.has_text(css(".brief"), reason)
}
