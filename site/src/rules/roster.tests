import ./lineup { Lineup }
import ./report { Report }
import ./run { Run }
import ./samples { plan_of, solutions }

test "every shift on the roster can be done for three stars" {
  index = each(0..roster.size)
  expect Report(Run(Lineup(roster[index].shift), plan_of(solutions[index]))).stars() == 3
}

// Each of these pushes would be just right for its wagon alone.
test "from the fourth shift on, it isn't enough to aim each wagon by itself" {
  (index, plan) = each(
    (3, "d92 b183 b108 d84"),
    (4, "e84 f183 h130 b105 h125"),
    (5, "c111 i92 g171 g121 c148 c142"),
    (6, "h105 i127 g92 h98 i121 f119"),
    (7, "i111 e192 a92 b121 g84 b199 i105 a164"),
  )
  expect not Run(Lineup(roster[index].shift), plan_of(plan)).strays.is_empty()
}
