test "an overtime shift is a full one, and can be done for three stars" {
  solved = invent(each(9..60))
  expect solved.shift.arrivals.size >= 6 and solved.shift.orders.size >= 3
  expect solved.shift.orders.all(order => 1 <= order.wagons.size <= 3)
  expect Report(Run(solved.shift, solved.plan)).stars() == 3
}

test "overtime follows the roster, and a number always gives the same shift" {
  expect duty_for(8).title == "All arms on deck"
  expect duty_for(9).title == "Overtime 1"
  expect duty_for(9) == duty_for(9) and duty_for(9).shift != duty_for(10).shift
}

// Plans and stars are saved by a shift's number alone. If a change to the physics or to `invent`
// alters this checksum, then players' logbooks will describe shifts that no longer exist.
test "the overtime shifts are the ones that people have been playing" {
  var checksum = 0
  for number in 9..30 {
    shift = duty_for(number).shift
    var parts = [Int(shift.wind)] + shift.arrivals.map(kind => Int(kind))
    for order in shift.orders {
      parts += [Int(order.siding), order.engine] + order.wagons.map(kind => Int(kind))
    }

    for part in parts { checksum = (checksum * 31 + part) % 1_000_000_007 }
  }

  expect checksum == 806_524_918
}
