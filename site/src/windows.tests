// The game in two tabs or windows at once.
import random
import test_tabs { BrowserTab, css, open_blank_tab, open_tab }
import ./older_games { from_before_kept_releases, open_older_game }
import ./player {
  choose, enter_plan, finish_night_two, night_two_releases, open_on, plan_shown, play_moves,
  push_in, release, release_plan, release_shown, release_to_report, releases, set_aside,
  stars_shown, storage_of,
}
import ./rules/aim { Aim, blank_aims }
import ./rules/roster { roster }
import ./rules/samples { solutions }
import ./rules/tracks { Siding }

with test_tabs

test "a tab that was left open doesn't wipe out a plan that was made in another" {
  (busy, idle) = (open_tab("/"), open_tab("/"))
  enter_plan(busy, "c119 g113 c113")
  idle.click("Harder")
  busy.reload()
  expect busy.texts(css(".shove")) == ["C · 12.0 km/h", "G · 11.3 km/h", "C · 11.3 km/h"]
}

test "two tabs on different shifts keep each other's stars" {
  (first, second) = (open_tab("/"), open_tab("/"))
  second.click("Later shift")
  release_plan(first, solutions[0])
  release_plan(second, solutions[1])
  first.click("Skip to the report")
  second.click("Skip to the report")
  first.click(css("#shift"))
  expect first.count(css(".roster .earned")) == 6
}

fn open_number(tab: BrowserTab) -> Int {
  if tab.is_disabled("Earlier shift") { 1 } else { 2 }
}

fn card_text(aim: Aim) -> Text {
  siding = aim.siding else return "No siding"
  "{siding.letter()} · {aim.push / 10}.{aim.push % 10} km/h"
}

// Two tabs take turns at random, on the first two shifts. It's one long session, since opening tabs
// is slow.
test "every tab shows each wagon's latest siding and push, wherever they were chosen" {
  set_time_limit(120s)
  tabs = [open_tab("/"), open_tab("/")]
  var plans = roster[..2].map(duty => blank_aims(duty.shift))
  var rng = random.new(1)
  for _ in 0..100 {
    tab = tabs[rng.below(2)]
    (number, place) = (open_number(tab), rng.below(3))
    tab.press("{place + 1}")
    match rng.below(3) {
      0 => {
        siding = Siding.all[rng.below(Siding.all.size)]
        tab.click("Siding {siding.letter()}")
        plans[number - 1][place].siding = siding
      }
      1 => {
        push = rng.between(40, 260)
        tab.type("Push", "{push}")
        plans[number - 1][place].push = push
      }
      else => tab.click(if number == 1 { "Later shift" } else { "Earlier shift" })
    }

    for shown in tabs {
      expect shown.texts(css(".shove")) == plans[open_number(shown) - 1].map(card_text)
    }
  }
}

test "a change to one wagon keeps the others as they were saved, even if this tab hasn't heard" {
  (busy, deaf) = (open_tab("/", browser: "other"), open_tab("/"))
  enter_plan(busy, "c90 g113 c113")
  for key, text in storage_of(busy) { deaf.store(:local, key, text, is_heard: false) }
  deaf.click("Siding A")
  deaf.reload()
  expect deaf.texts(css(".shove")) == ["A · 9.0 km/h", "G · 11.3 km/h", "C · 11.3 km/h"]
}

test "a tab leaves a release that another has dropped, even in the middle of its run" {
  watching = finish_night_two()
  watching.click("Change the plan")
  release(watching)
  other = open_tab("/")
  other.click("Release 1")
  expect release_shown(watching) == night_two_releases[2]
  other.click("Siding A")
  expect releases(watching) == ["Release 1"] and watching.texts(css(".shove"))[0] == "A · 11.0 km/h"

  play_moves(other, "e110, pull f")
  expect releases(watching).size == 2 and release_shown(watching) == "Release 1"
}

test "a run whose plan another tab has changed offers no pull" {
  watching = open_on("Night 1")
  play_moves(watching, "e100 c108 g113")
  open_tab("/").click("Siding A")
  watching.press("e")
  expect watching.count(css(".outdated")) == 1 and watching.count(css(".pulls")) == 0
  expect releases(watching) == ["Release 1"]
}

test "a tab that hasn't heard of a change can't pull its old plan back" {
  (busy, deaf) = (open_tab("/", browser: "other"), open_tab("/"))
  play_moves(deaf, "c119 g113 e100")
  play_moves(busy, "c119 g113 a100")
  for key, text in storage_of(busy) { deaf.store(:local, key, text, is_heard: false) }
  deaf.click("Pull E")
  expect releases(deaf) == ["Release 1"] and deaf.texts(css(".shove"))[2] == "A · 10.0 km/h"
}

test "a tab stays on its release through another's pushes, until that's set aside" {
  first = finish_night_two()
  second = open_tab("/")
  second.press("1")
  for push in [120, 125, 135] { push_in(first, 1, 4, push) }
  expect release_shown(second) == night_two_releases[2]
    and second.texts(css(".wagon.selected")) == ["1"]
  release_to_report(second)
  expect second.texts(css(".ticket .bump")) == ["Bump: wagon 4 into engine D, 8.3 km/h"]
  expect second.count(css(".report .earned")) == 2
  push_in(first, 1, 3, 240)
  expect set_aside(second) == night_two_releases[1..]
    and second.texts(css(".brief")) == first.texts(css(".brief"))
  expect release_shown(second) == "Release 1" and second.texts(css(".shove"))[2] == "E · 24.0 km/h"
}

test "a tab leaves a run for its plan once another has changed the yard that it began on" {
  first = open_older_game(from_before_kept_releases)
  second = open_tab("/")
  release(second)
  push_in(first, 1, 4, 115)
  expect release_shown(second) == night_two_releases[2] and second.count(css(".wagon.damaged")) == 0
  expect stars_shown(second) == 2
  release_to_report(second)
  expect stars_shown(first) == 3
}

// A browser has no lock on its storage, and a window hears of another's save a moment late. So two
// windows that act at the same instant both start from what was there before, and for each key the
// later write wins. Here they're in separate browsers, and this passes on what each has written.
fn settle(earlier: BrowserTab, later: BrowserTab, before: Map<Text, Text?>) {
  var written = Map<Text, Text?>()
  for tab in [earlier, later] {
    after = storage_of(tab)
    for key in before.keys() + after.keys() {
      text: Text? = after.get(key) else none
      if text != (before.get(key) else none) { written[key] = text }
    }
  }

  for tab in [earlier, later] {
    for key, text in written { tab.store(:local, key, text) }
  }
}

fn open_beside(other: BrowserTab) -> BrowserTab {
  tab = open_blank_tab(browser: "beside")
  for key, text in storage_of(other) { tab.store(:local, key, text) }
  tab.visit("/")
  tab
}

// The plan of each of the open shift's releases, which are left with the first open.
fn plans_shown(tab: BrowserTab) -> List<Text> {
  var plans = List<Text>()
  for index in reverse 0..releases(tab).size {
    tab.click(css(".releases [role=tab]:nth-child({index + 1})"))
    plans.insert(0, plan_shown(tab))
  }

  plans
}

test "trying a push in one window leaves the stars that another is just earning" {
  set_time_limit(120s)
  first = finish_night_two()
  second = open_beside(first)
  start = storage_of(first)
  choose(second, "Night 1")
  play_moves(second, "e100 c108 g113, pull e")
  release_plan(second, "c118")
  settle(first, second, start)

  before = storage_of(first)
  second.click("Skip to the report")
  for push in [105, 125] { push_in(first, 1, 4, push) }
  settle(second, first, before)
  after = storage_of(first)
  first.type("Push", "115")
  settle(second, first, after)

  for is_reloaded in [false, true] {
    for tab in [first, second] {
      if is_reloaded { tab.reload() }
      choose(tab, "Night 1")
      expect stars_shown(tab) == 3 and plans_shown(tab) == ["e100 c108 g113", "c118"]
      choose(tab, "Night 2")
      expect stars_shown(tab) == 3
      expect plans_shown(tab) == ["e110 f110 e100 d115", "f100 d112", "d108 d104"]
    }
  }
}

type Deed = open_a_shift | aim | pull | earn_two_stars | earn_three_stars

// For each of the first two shifts, a plan that leads up to the deed.
table plans_for(deed: Deed) -> List<Text> {
  :earn_three_stars => ["c119 g113 c113", "b195 f180 b119 f105"]
  :earn_two_stars   => ["c119 g113 c140", "b195 f180 b119 f130"]
  else              => ["c119 g113 e100", "b195 f180 b119 e100"]
}

fn lead_up_to(tab: BrowserTab, deed: Deed) {
  if deed == :open_a_shift or deed == :aim { return }
  release_plan(tab, plans_for(deed)[open_number(tab) - 1])
  if deed == :pull { tab.click("Skip to the report") }
}

fn carry_out(tab: BrowserTab, deed: Deed) {
  match deed {
    :open_a_shift => for step in ["Later shift", "Earlier shift"] { tab.click(step) }
    :aim => tab.click("Siding H")
    :pull => play_moves(tab, "pull e")
    :earn_two_stars | :earn_three_stars => {
      tab.click("Skip to the report")
      expect stars_shown(tab) == if deed == :earn_two_stars { 2 } else { 3 }
      tab.click("Change the plan")
    }
  }
}

// The first window's deed is one that leaves something to lose, and the second's save lands later.
test "whatever two windows do at once, neither undoes any stars, or another shift's plans" {
  set_time_limit(120s)
  deeds = [each(Deed.aim, Deed.pull, Deed.earn_three_stars), each(Deed.all)]
  is_same_shift = each(false, true)

  // Another window's plan would take the offer of a pull away.
  if is_same_shift and deeds[0] == :pull and deeds[1] is :earn_two_stars | :earn_three_stars {
    return
  }

  first = open_tab("/")
  lead_up_to(first, deeds[0])
  start = storage_of(first)
  second = open_beside(first)
  if not is_same_shift { second.click("Later shift") }
  lead_up_to(second, deeds[1])
  settle(first, second, start)

  (tabs, before) = ([first, second], storage_of(first))
  for index, tab in tabs { carry_out(tab, deeds[index]) }
  (stars, plans) = (tabs.map(stars_shown), tabs.map(plans_shown))
  settle(first, second, before)
  for index, tab in tabs {
    if is_same_shift {
      expect stars_shown(tab) == max(stars[0], stars[1]) and plans.has(plans_shown(tab))
    } else {
      expect stars_shown(tab) == stars[index] and plans_shown(tab) == plans[index]
    }
  }
}
