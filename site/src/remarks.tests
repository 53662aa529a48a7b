import test_tabs { css, open_tab }
import ./player { release_plan }

test "the octopus advises on the first thing that went wrong" with test_tabs {
  tab = open_tab("/")
  for (plan, advice) in [
    ("c119 g113 c113", "without a scratch"),
    ("c60 g220 c113", "Push 1 harder, push 2 softer"),
    ("c119 g113 c140", "Wagon 3 came in too fast"),
    ("c119 g90 c113", "Wagon 2 stopped short"),
    ("c119 c113 g113", "Wagon 2 isn't what that engine wants"),
    ("c119 g113 a113", "still waiting for a wagon"),
  ] {
    release_plan(tab, plan)
    tab.click("Skip to the report")
    expect tab.has_text(css(".brief"), advice)
    tab.click("Change the plan")
  }
}
