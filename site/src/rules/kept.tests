import ./roster { nights, roster }
import ./samples { aims_from }

const answer = "e110 f110 e100 d115"

fn night_two() -> Lineup { Lineup(nights[1].shift) }

fn rest_of_answer() -> Sequel {
  Sequel {
    later: [
      Later { pulled: :e, aims: aims_from("f100 d112") },
      Later { pulled: :f, aims: aims_from("d108 d104") },
    ],
  }
}

test "a push that leaves the same wagons in each siding sets nothing aside" {
  expect rest_of_answer().refitted(night_two(), aims_from(answer), aims_from("e110 f110 e100 d135"))
    == rest_of_answer()
}

test "releases are set aside with their wagons, until a push makes them fit again" {
  astray = aims_from("e110 f110 e240 d115")
  sequel = rest_of_answer().refitted(night_two(), aims_from(answer), astray)
  expect sequel.later.is_empty() and sequel.aside.map(kept => kept.string) == [[1, 3], [2, 1]]
  expect outcomes_of(night_two(), astray, sequel.releases()) == [:brings([1])]
  expect sequel.refitted(night_two(), astray, aims_from("e110 f110 e95 d115")) == rest_of_answer()
}

test "a release is set aside if its pull would be refused" {
  (shift, was, pulled, now, refusal) = each(
    (nights[0].shift, "c119 e100 g113", Siding.e, "c40 e100 g113", Refusal.empty),
    (roster[1].shift, "g195 f90 b119 d100", Siding.g, "g195 f80 b119 d100", Refusal.blocked(2)),
    (roster[0].shift, "c119 g40 c113", Siding.g, "c119 g113 c113", Refusal.shift_is_over),
  )
  sequel = Sequel { later: [Later { pulled }] }
  expect outcomes_of(Lineup(shift), aims_from(was), sequel.later) is [:brings(_)]
  expect outcomes_of(Lineup(shift), aims_from(now), sequel.later) == [:refused(refusal)]
  changed = sequel.refitted(Lineup(shift), aims_from(was), aims_from(now))
  expect changed.later.is_empty()
  expect changed.refitted(Lineup(shift), aims_from(now), aims_from(was)) == sequel
}
