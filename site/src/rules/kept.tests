import ./roster { nights, roster }
import ./samples { aims_from, night_solutions, plans_of }

fn night_two() -> Lineup { Lineup(nights[1].shift) }

// The Night 2 answer, with this plan for its first release.
fn answer_with(plan: Str) -> Plans {
  Plans { ..plans_of(night_solutions[1]), aims: aims_from(plan) }
}

test "a push that leaves the same wagons in each siding sets nothing aside" {
  harder = "e110 f110 e100 d135"
  expect refitted(plans_of(night_solutions[1]), night_two(), aims_from(harder))
    == answer_with(harder)
}

test "releases are set aside with their wagons, until a push makes them fit again" {
  (astray, mended) = (aims_from("e110 f110 e240 d115"), "e110 f110 e95 d115")
  plans = refitted(plans_of(night_solutions[1]), night_two(), astray)
  expect plans.later.is_empty() and plans.aside.map(kept => kept.string) == [[1, 3], [2, 1]]
  expect outcomes_of(night_two(), astray, plans.releases()) == [:brings([1])]
  expect refitted(plans, night_two(), aims_from(mended)) == answer_with(mended)
}

test "a release is set aside if its pull would be refused" {
  (shift, was, pulled, now, refusal) = each(
    (nights[0].shift, "c119 e100 g113", Siding.e, "c40 e100 g113", Refusal.empty),
    (roster[1].shift, "g195 f90 b119 d100", Siding.g, "g195 f80 b119 d100", Refusal.blocked(2)),
    (roster[0].shift, "c119 g40 c113", Siding.g, "c119 g113 c113", Refusal.shift_is_over),
  )
  plans = plans_of("{was}, pull {pulled.name}")
  expect outcomes_of(Lineup(shift), aims_from(was), plans.later) is [:brings(_)]
  expect outcomes_of(Lineup(shift), aims_from(now), plans.later) == [:refused(refusal)]
  changed = refitted(plans, Lineup(shift), aims_from(now))
  expect changed.later.is_empty()
  expect refitted(changed, Lineup(shift), aims_from(was)) == plans
}
