import ../rules/tracks { branch }

test "the drawn tracks divide at each switch's toe, with the left branch above the right" {
  switch = each(Switch.all)
  (left, right, toe) = (branch(switch, :left), branch(switch, :right), in_meters(switch.toe))
  expect (point_on(left, toe).y - point_on(right, toe).y).abs() < 0.001
  expect point_on(left, toe + 12.0).y + 10.0 < point_on(right, toe + 12.0).y
}

test "a point near a siding picks that siding" {
  siding = each(Siding.all)
  expect nearest_siding(Point { x: 1100.0, y: siding_y(siding) + each(-20.0, 20.0) }) == siding
}

test "a wagon on level track is drawn behind its nose" {
  expect placement(:siding(:c), 200.0) == "translate(1148.0 282.0) rotate(0.0) scale(1.00 1)"
}
