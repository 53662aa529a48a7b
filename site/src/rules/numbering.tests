test "overtime follows the nights, and a number always gives the same shift" {
  expect duty_for(8).title == "All arms on deck"
  expect duty_for(9).title == "Night 1" and duty_for(12).title == "Night 4"
  expect duty_for(13).title == "Overtime 1"
  expect duty_for(13) == duty_for(13) and duty_for(13).shift != duty_for(14).shift
}

// Plans and stars are saved by a shift's number alone. If a change to the physics or to
// overtime.stet alters this checksum, then players' logbooks will describe shifts that no longer
// exist.
test "the overtime shifts are the ones that people have been playing" {
  var checksum = 0
  for number in 13..34 {
    shift = duty_for(number).shift
    var parts = [Int(shift.wind)] + shift.arrivals.map(kind => Int(kind))
    for order in shift.orders {
      parts += [Int(order.siding), order.engine] + order.wagons.map(kind => Int(kind))
    }

    for part in parts { checksum = (checksum * 31 + part) % 1_000_000_007 }
  }

  expect checksum == 806_524_918
}
