import ./lineup { Lineup }
import ./report { Report }
import ./run { Run }
import ./samples { night_solutions, plan_of, play, solutions }

test "every shift on the roster can be done for three stars" {
  index = each(0..roster.size)
  expect Report(Run(Lineup(roster[index].shift), plan_of(solutions[index]))).stars() == 3
}

// Each of these pushes would be just right for its wagon alone.
test "from the fourth shift on, it isn't enough to aim each wagon by itself" {
  (index, plan) = each(
    (3, "d92 b183 b108 d84"),
    (4, "e84 f183 h130 b105 h125"),
    (5, "c111 i92 g171 g121 c148 c142"),
    (6, "h105 i127 g92 h98 i121 f119"),
    (7, "i111 e192 a92 b121 g84 b199 i105 a164"),
  )
  expect not Run(Lineup(roster[index].shift), plan_of(plan)).strays.is_empty()
}

test "every night shift can be done for three stars" {
  index = each(0..nights.size)
  report = Report(play(nights[index].shift, night_solutions[index]))
  expect report.stars() == 3 and report.release == nights[index].shift.booked
}

fn comes_in_order(wanted: [Kind], wagons: [Kind]) -> Bool {
  first = wanted.first() else return true
  place = wagons.find(first) else return false
  comes_in_order(wanted[1..], wagons[place + 1..])
}

// No wagon overtakes another, so a train's wagons must last go over the hill in its order. All that
// a pull can do is send some wagons again, so this lets it take any that it likes.
fn can_sort(wagons: [Kind], orders: [Order], releases: Int) -> Bool {
  if releases == 1 {
    return orders.all(order => comes_in_order(order.wagons, wagons))
  }

  for choice in 0..1 << wagons.size {
    var left = List<Kind>(), pulled = List<Kind>()
    for place, kind in wagons {
      if (choice >> place) % 2 == 0 { left.push(kind) } else { pulled.push(kind) }
    }

    if can_sort(left + pulled, orders, releases - 1) { return true }
  }

  false
}

test "no night shift can be finished in fewer releases than it's booked for" {
  shift = each(nights).shift
  expect can_sort(shift.arrivals, shift.orders, shift.booked)
  expect not can_sort(shift.arrivals, shift.orders, shift.booked - 1)
}
