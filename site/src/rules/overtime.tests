test "an overtime shift is a full one, and can be done for three stars" {
  solved = invent(each(9..60))
  expect solved.shift.arrivals.size >= 6 and solved.shift.orders.size >= 3
  expect solved.shift.orders.all(order => 1 <= order.wagons.size <= 3)
  expect Report(Run(solved.shift, solved.plan)).stars() == 3
}

test "overtime follows the roster, and a number always gives the same shift" {
  expect duty_for(8).title == "All arms on deck"
  expect duty_for(9).title == "Overtime 1"
  expect duty_for(9) == duty_for(9) and duty_for(9).shift != duty_for(10).shift
}
