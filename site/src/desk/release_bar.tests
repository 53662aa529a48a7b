import test_tabs { BrowserTab, css, open_tab }
import ../older_games { from_before_kept_releases, open_older_game }
import ../player {
  finish_night_two, nose_of, open_on, play_moves, push_in, release, release_to_report, releases,
  set_aside, stars_shown, storage_of,
}
import ../rules/samples { night_solutions }

with test_tabs

const all_three: List<Text> = ["Release 1", "Release 2 from E", "Release 3 from F"]

fn open_one(tab: BrowserTab) -> Text { tab.texts(css(".releases [aria-selected=true]"))[0] }

test "each shift says how many releases it's booked for" {
  tab = open_on("All arms on deck")
  for booking in [
    "1 release", "2 releases", "3 releases", "2 releases", "3 releases", "1 release",
  ] {
    expect tab.texts(css(".booking b")) == ["Booked for {booking}"]
    tab.click("Later shift")
  }
}

test "every plan and pull outlasts a reload, and another siding drops only the later releases" {
  tab = finish_night_two()
  tab.reload()
  expect tab.texts(css(".name")) == ["2 Ink", "1 Pearls"]
  expect tab.texts(css(".shove")) == ["D · 10.8 km/h", "D · 10.4 km/h"]
  tab.click("Release 1")
  expect tab.texts(css(".shove"))
    == ["E · 11.0 km/h", "F · 11.0 km/h", "E · 10.0 km/h", "D · 11.5 km/h"]
  for key in [",", "."] { tab.press(key) }
  expect tab.texts(css(".shove")) == ["F · 10.0 km/h", "D · 11.2 km/h"]
  expect tab.texts(css(".verdict")) == ["In no train", "Coupled"] and releases(tab) == all_three

  tab.click("Siding G")
  expect releases(tab) == all_three[..2]
  tab.reload()
  expect releases(tab) == all_three[..2] and stars_shown(tab) == 3
  expect tab.texts(css(".shove")) == ["G · 10.0 km/h", "D · 11.2 km/h"]
}

test "the same plan and pull keep the later releases, and a different pull drops them" {
  tab = finish_night_two()
  tab.click("Release 1")
  play_moves(tab, "e110 f110 e100 d115, pull e")
  expect releases(tab) == all_three and tab.texts(css(".shove"))[0] == "F · 10.0 km/h"
  tab.click("Release 1")
  play_moves(tab, "e110, pull f")
  expect releases(tab) == ["Release 1", "Release 2 from F"]
  expect tab.texts(css(".name")) == ["2 Ink"] and tab.texts(css(".shove")) == ["No siding"]
}

test "a tab leaves a release that another has dropped, even in the middle of its run" {
  watching = finish_night_two()
  watching.click("Change the plan")
  release(watching)
  other = open_tab("/")
  other.click("Release 1")
  expect open_one(watching) == all_three[2]
  other.click("Siding A")
  expect releases(watching) == ["Release 1"] and watching.texts(css(".shove"))[0] == "A · 11.0 km/h"

  play_moves(other, "e110, pull f")
  expect releases(watching).size == 2 and open_one(watching) == "Release 1"
}

test "a run whose plan another tab has changed offers no pull" {
  watching = open_on("Night 1")
  play_moves(watching, "e100 c108 g113")
  open_tab("/").click("Siding A")
  watching.press("e")
  expect watching.count(css(".outdated")) == 1 and watching.count(css(".pulls")) == 0
  expect releases(watching) == ["Release 1"]
}

test "a tab that hasn't heard of a change can't pull its old plan back" {
  (busy, deaf) = (open_tab("/", browser: "other"), open_tab("/"))
  play_moves(deaf, "c119 g113 e100")
  play_moves(busy, "c119 g113 a100")
  for key, text in storage_of(busy) { deaf.store(:local, key, text, is_heard: false) }
  deaf.click("Pull E")
  expect releases(deaf) == ["Release 1"] and deaf.texts(css(".shove"))[2] == "A · 10.0 km/h"
}

test "a softer push mends a bump, and keeps the later releases" {
  is_old = each(false, true)
  tab = if is_old { open_older_game(from_before_kept_releases) } else { open_on("Night 2") }
  if not is_old {
    play_moves(tab, "e110 f110 e100 d135, pull e, f100 d112, pull f, d108 d104")
    expect tab.texts(css(".ticket .bump")) == ["Bump: wagon 4 into engine D, 8.3 km/h"]
  }

  push_in(tab, 1, 4, 115)
  expect releases(tab) == all_three
  tab.click(all_three[2])
  expect tab.texts(css(".shove")) == ["D · 10.8 km/h", "D · 10.4 km/h"]
  expect stars_shown(tab) == 2
  release_to_report(tab)
  expect tab.texts(css(".totals")) == ["1 of 1 trains away, 0 bumps, 0 gaps"]
  expect stars_shown(tab) == 3
}

test "a kept release opens on the yard as the new push leaves it, and may score less" {
  tab = open_on("Night 1")
  play_moves(tab, night_solutions[0])
  push_in(tab, 1, 2, 100)
  tab.click("Release 2 from E")
  expect nose_of(tab, 2).to_fixed(1) == "198.0"
  release_to_report(tab)
  expect tab.texts(css(".ticket .bump")) == ["Bump: wagon 1 into wagon 2, 7.2 km/h"]
  expect tab.texts(css(".gap")) == ["Gap: wagon 1, 14.6 m"]
  expect tab.count(css(".report .earned")) == 1 and stars_shown(tab) == 3
}

test "another siding drops the later releases, even if it's put back" {
  tab = finish_night_two()
  tab.click("Release 1")
  expect tab.texts(css(".warning"))
    == ["Changing only a push keeps the later releases. Another siding or pull drops them."]
  for key in ["4", "c", "d"] { tab.press(key) }
  expect releases(tab) == ["Release 1"] and stars_shown(tab) == 3
  expect tab.count(css(".warning")) == 0
  tab.click("How to play")
  expect tab.has_text(css("dialog"), "Changing only a push keeps the later releases.")
}

test "a tab stays on its release through another's pushes, until that's set aside" {
  first = finish_night_two()
  second = open_tab("/")
  second.press("1")
  for push in [120, 125, 135] { push_in(first, 1, 4, push) }
  expect open_one(second) == all_three[2] and second.texts(css(".wagon.selected")) == ["1"]
  release_to_report(second)
  expect second.texts(css(".ticket .bump")) == ["Bump: wagon 4 into engine D, 8.3 km/h"]
  expect second.count(css(".report .earned")) == 2
  push_in(first, 1, 3, 240)
  expect set_aside(second) == all_three[1..]
    and second.texts(css(".brief")) == first.texts(css(".brief"))
  expect open_one(second) == "Release 1" and second.texts(css(".shove"))[2] == "E · 24.0 km/h"
}

test "a tab leaves a run for its plan once another has changed the yard that it began on" {
  first = open_older_game(from_before_kept_releases)
  second = open_tab("/")
  release(second)
  push_in(first, 1, 4, 115)
  expect open_one(second) == all_three[2] and second.count(css(".wagon.damaged")) == 0
  expect stars_shown(second) == 2
  release_to_report(second)
  expect stars_shown(first) == 3
}

test "releases that are set aside can't be opened, outlast a reload, and come back" {
  is_old = each(false, true)
  tab = if is_old { open_older_game(from_before_kept_releases) } else { finish_night_two() }
  push_in(tab, 1, 3, 240)
  tab.reload()
  tab.press(".")
  expect open_one(tab) == "Release 1" and set_aside(tab) == all_three[1..]
  expect tab.texts(css(".brief")) == [
    "Releases 2 and 3 are set aside. Siding E would hold wagon 1, but release 2 is for wagons 1 and 3. A change of push can bring them back.",
  ]

  push_in(tab, 1, 4, 115)
  push_in(tab, 1, 3, 95)
  expect releases(tab) == all_three
    and set_aside(tab) == []
    and not tab.has_text(css(".brief"), "set aside")
  tab.press(".")
  expect tab.texts(css(".shove")) == ["F · 10.0 km/h", "D · 11.2 km/h"]
  tab.press(".")
  release_to_report(tab)
  expect tab.count(css(".report .earned")) == 3
}

test "a pull in the place of a release that's set aside drops it, even of the same siding" {
  tab = finish_night_two()
  push_in(tab, 2, 1, 45)
  expect set_aside(tab) == all_three[2..] and tab.count(css(".warning")) == 1
  expect tab.has_text(
    css(".brief"),
    "Release 3 is set aside. Siding F would hold wagons 2, 1 and 3,",
  )
  release_to_report(tab)
  expect tab.has_text(css(".aside"), "bring it back. Any pull now drops what's set aside.")
  play_moves(tab, "pull f")
  expect tab.texts(css(".name")) == ["2 Ink", "1 Pearls", "3 Kelp"]
  expect tab.texts(css(".shove")) == ["No siding", "No siding", "No siding"]
  push_in(tab, 2, 1, 100)
  expect set_aside(tab) == all_three[2..]
  release_to_report(tab)
  play_moves(tab, "pull f")
  expect tab.texts(css(".shove")) == ["No siding", "No siding"]
}

test "an earlier wagon's siding drops the releases that are set aside" {
  tab = finish_night_two()
  push_in(tab, 1, 3, 240)
  for key in ["4", "c", "d"] { tab.press(key) }
  push_in(tab, 1, 3, 100)
  expect releases(tab) == ["Release 1"]
}

test "the page says why a pull would be refused" {
  (title, moves, wagon, push, reason) = each(
    ("Night 1", "c119 e100 g113, pull e", 1, 40, "Siding E would be empty."),
    (
      "Running on empty",
      "g195 f90 b119 d100, pull g",
      2,
      80,
      "Wagon 2 would be in the way of pulling G.",
    ),
    ("First light", "c119 g40 c113, pull g", 2, 113, "No train would be waiting after release 1."),
  )
  tab = open_on(title)
  play_moves(tab, moves)
  push_in(tab, 1, wagon, push)
  expect set_aside(tab).size == 1 and tab.has_text(css(".brief"), reason)
}
