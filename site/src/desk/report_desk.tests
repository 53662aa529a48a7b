import test_tabs { BrowserTab, css, open_tab, wait }
import ../player { open_on, play_moves, release_plan }

with test_tabs

fn finish(plan: Str) -> BrowserTab {
  tab = open_tab("/")
  release_plan(tab, plan)
  expect tab.count(css(".report")) == 0
  tab.click("Skip to the report")
  tab
}

test "a clean run earns three stars" {
  tab = finish("c119 g113 c113")
  expect tab.attribute(css(".report .stars"), "aria-label") == "3 of 3 stars"
  expect tab.texts(css(".totals")) == ["2 of 2 trains away, 0 bumps, 0 gaps"]
  expect tab.texts(css(".ticket > *")) == [
    "C Departed after release 1",
    "Coral, Ink",
    "No bumps, no gaps",
    "G Departed after release 1",
    "Kelp",
    "No bumps, no gaps",
  ]
}

// The ink is forecast to roll 272.66 m, so at 205 m it's doing 9.36 km/h. The kelp is forecast to
// stop at 182.88 m, which is 22.12 m short.
test "trains leave with their bumps and gaps on their own tickets" {
  tab = finish("c119 g90 c140")
  expect tab.count(css(".report .earned")) == 1
  expect tab.texts(css(".totals")) == ["2 of 2 trains away, 1 bump, 1 gap"]
  expect tab.texts(css(".ticket p"))
    == ["Coral, Ink", "Bump: wagon 3 into wagon 1, 9.4 km/h", "Kelp", "Gap: wagon 2, 22.2 m"]
}

test "a train with the wrong wagons says what it wants and what it has" {
  tab = finish("c119 c113 a160")
  expect tab.count(css(".report .earned")) == 0
  expect tab.texts(css(".totals")) == ["0 of 2 trains away, 1 bump, 0 gaps"]
  expect tab.texts(css(".ticket > *")) == [
    "C Can't leave",
    "Wants: Coral, Ink",
    "Has: Coral, Kelp",
    "G Can't leave",
    "Wants: Kelp",
    "Has: nothing",
    "Elsewhere",
    "Bump: wagon 3 into buffer stop A, 9.8 km/h",
  ]
}

test "a train that's coupled to a wagon outside its siding stays, and says why" {
  tab = open_tab("/")
  for _ in 1..6 { tab.click("Later shift") }
  release_plan(tab, "b40 f40 g260 g40 f40 f40")
  tab.click("Skip to the report")
  expect tab.texts(css(".ticket:nth-of-type(2) > *"))[..4] == [
    "G Can't leave",
    "Wants: Empty cage, Coral",
    "Has: Empty cage, Coral",
    "Coupled to wagon 5, outside the siding",
  ]
}

test "a bump names both parties" {
  tab = open_tab("/")
  for _ in 1..8 { tab.click("Later shift") }
  release_plan(tab, "i134 e260 a62 b55 g105 b236 i41 a88")
  tab.click("Skip to the report")
  expect tab.texts(css(".ticket h3")) == [
    "A Can't leave",
    "B Can't leave",
    "E Departed after release 1",
    "G Departed after release 1",
    "I Departed after release 1",
  ]
  expect tab.has_text(css(".ticket:nth-of-type(2)"), "Bump: wagon 6 into wagon 4,")
  expect tab.has_text(css(".ticket:nth-of-type(5)"), "Bump: wagon 1 into engine I,")
}

test "the heading and the octopus's mood go by the stars, unless more releases are booked" {
  (title, plan, stars, heading, mood) = each(
    ("First light", "c119 g113 c113", 3, "Not a ripple!", "delighted"),
    ("First light", "c119 g113 c140", 2, "Nearly shipshape", "content"),
    ("First light", "c119 g90 c140", 1, "Away, with a rattle", "content"),
    ("First light", "c119 c113 g113", 0, "A bit of a tangle", "glum"),
    ("Night 1", "e100 c108 g113", 0, "The night is young", "content"),
  )
  tab = open_on(title)
  play_moves(tab, plan)
  expect tab.texts(css(".report h2")) == [heading] and tab.count(css(".report .earned")) == stars
  wait(6s)
  expect tab.count(css(".octopus.{mood}")) == 1
}
