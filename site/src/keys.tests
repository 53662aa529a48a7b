import test_tabs { BrowserTab, css, open_tab, wait }
import ./player {
  choose, finish_night_two, open_on, plan_shown, play_moves, release, release_plan, release_shown,
  releases, storage_of,
}
import ./rules/numbering { hand_made }

with test_tabs

test "a shift can be played from the keyboard" {
  tab = open_tab("/")
  for key in ["c", "x", "x", "n", "g", "z", "r", "7", "3", "c"] { tab.press(key) }
  expect tab.texts(css(".shove")) == ["C · 9.2 km/h", "G · 8.9 km/h", "C · 9.0 km/h"]
  for key in ["r", "a", "s"] { tab.press(key) }
  expect tab.count(css(".ticket")) == 2
  tab.press("escape")
  expect tab.texts(css(".shove"))[2] == "C · 9.0 km/h"
}

// A shift may have 24 wagons as far as the rules go, but there's no key for a tenth.
test "a number picks the last wagon of each shift" {
  tab = open_tab("/")
  for _ in 0..=hand_made.size {
    last = "{tab.count(css(".string [role=tab]"))}"
    tab.press(last)
    expect tab.texts(css(".wagon.selected")) == [last]
    tab.click("Later shift")
  }
}

test "keys work from the slider, but not behind the help" {
  tab = open_tab("/")
  tab.press_in("Push", "b")
  tab.click("How to play")
  expect tab.has_text(css("dialog"), "up to 6.0 km/h")
  tab.press("d")
  tab.click("Close")
  expect tab.texts(css(".sign.chosen")) == ["B"]
}

test "without a mouse, one can still tell that the cards' verdicts are from the last run" {
  tab = open_tab("/")
  tab.press_in("Turn sound off", "enter")
  for key in ["c", "n", "g", "n", "c"] { tab.press(key) }
  expect not tab.screen().contains("the last run")
  for key in ["r", "s", "escape"] { tab.press(key) }
  expect tab.screen().contains("the last run")
}

test "on every screen, each tooltip is on a control that can take the focus" {
  tab = open_tab("/")
  always(
    () => tab.count(css("[data-tip]")) == tab.count(css("button[data-tip]")),
    () => {
      release_plan(tab, "c60 g220 c113")
      tab.click("Skip to the report")
      expect tab.count(css("[data-tip]")) > 0
      for target in ["Change the plan", "How to play", "Close", css("#shift"), "Close"] {
        tab.click(target)
      }
    },
  )
}

test "a letter pulls its siding, and a number then picks the wagon that bears it" {
  tab = open_on("Night 2")
  play_moves(tab, "e110 f110 e100 d115")
  for key in ["e", "s", "3", "d", "2", "x"] { tab.press(key) }
  expect tab.texts(css(".name")) == ["1 Pearls", "3 Kelp"] and tab.texts(css(".peg")) == ["3"]
  expect tab.texts(css(".shove")) == ["No siding", "D · 9.1 km/h"]
}

// Repeats a key that's already down, four times a second.
fn keep_holding(tab: BrowserTab, key: Str, repeats: Int) {
  for _ in 0..repeats {
    wait(250ms)
    tab.key_repeat(key)
  }
}

test "the README's example runs as it's shown" {
  set_time_limit(120s)
  tab = open_tab("/")
  expect tab.texts(css("#shift")) == ["1. First light"]
  for (wagon, siding, tenths) in [("1", "c", 29), ("2", "g", 23), ("3", "c", 23)] {
    for key in [wagon, siding] { tab.press(key) }
    tab.key_down("x")
    for _ in 1..tenths { tab.key_repeat("x") }
    tab.key_up("x")
  }

  expect plan_shown(tab) == "c119 g113 c113"
  for key in ["r", "s"] { tab.press(key) }
  expect tab.count(css(".report .earned")) == 3 and tab.is_visible("Next shift")
  expect tab.texts(css(".report h2, .totals, .ticket > *")) == [
    "Not a ripple!",
    "2 of 2 trains away, 0 bumps, 0 gaps",
    "C Departed after release 1",
    "Coral, Ink",
    "No bumps, no gaps",
    "G Departed after release 1",
    "Kelp",
    "No bumps, no gaps",
  ]
}

test "holding a pull's letter only pulls, and a new press of it then aims" {
  set_time_limit(120s)
  tab = finish_night_two()
  tab.click("Release 1")
  release(tab)
  tab.click("Skip to the report")
  tab.key_down("e")
  keep_holding(tab, "e", 20)
  tab.key_up("e")
  expect plan_shown(tab) == "f100 d112" and releases(tab).size == 3
  tab.press(".")
  expect plan_shown(tab) == "d108 d104"
  for key in [",", "e"] { tab.press(key) }
  expect plan_shown(tab) == "e100 d112" and releases(tab).size == 2
}

test "holding X or Z keeps changing the push" {
  tab = finish_night_two()
  tab.click("Release 1")
  tab.press("4")
  for (key, plan) in [("x", "e110 f110 e100 d125"), ("z", "e110 f110 e100 d115")] {
    tab.key_down(key)
    keep_holding(tab, key, 9)
    tab.key_up(key)
    expect plan_shown(tab) == plan
  }
}

type Screen = plan | report | roster

test "once the page has moved on from the job that a held key began, the key does nothing" {
  set_time_limit(120s)
  start = each(Screen.all)
  tab = open_on("Night 1")
  for key in ["e", "c", "x", "z", "n", "1", "r", "p", "s", "escape", ",", "."] {
    choose(tab, "Night 1")
    if releases(tab).size > 1 { tab.click("Release 1") }
    play_moves(tab, "e100 c108 g113")
    if start != :report { tab.click("Change the plan") }
    if start == :roster {
      tab.press(key)
      tab.click(css("#shift"))
    }

    tab.key_down(key)
    if tab.count(css("dialog")) > 0 { tab.press_in("Close", "enter") }
    if start == :plan { tab.click("Later shift") }
    for _ in 0..2 {
      (shown, stored) = (tab.screen(), storage_of(tab))
      tab.key_repeat(key)
      expect tab.screen() == shown and storage_of(tab) == stored

      // This goes on to the plan, from a run or a pull.
      for way_out in ["Change the plan", "Skip the pull"] {
        if tab.is_visible(way_out) { tab.click(way_out) }
      }
    }

    tab.key_up(key)
  }
}

test "a held key that aims stays with its own wagon, and one that steps goes on stepping" {
  tab = open_tab("/")
  for key in ["c", "x"] {
    tab.press("1")
    tab.key_down(key)
    tab.click(css("[role=tab]", showing: "Kelp"))
    keep_holding(tab, key, 2)
    tab.key_up(key)
  }

  expect tab.texts(css(".shove")) == ["C · 9.1 km/h", "No siding", "No siding"]
  tab.press("1")
  tab.key_down("n")
  keep_holding(tab, "n", 1)
  expect tab.texts(css(".wagon.selected")) == ["3"]
}

test "a held period steps on through the releases, and a held P pauses just once" {
  tab = finish_night_two()
  tab.click("Release 1")
  tab.key_down(".")
  keep_holding(tab, ".", 2)
  tab.key_up(".")
  expect release_shown(tab) == "Release 3 from F"

  tab.click("Release 1")
  release(tab)
  expect tab.texts(css(".brief")) == ["They're away! A switch turns red while a wagon holds it."]
  tab.key_down("p")
  paused_at = tab.value("Time")
  for _ in 0..3 {
    keep_holding(tab, "p", 1)
    expect tab.is_visible("Play") and tab.value("Time") == paused_at
  }
}
