fn loaded(speed: Speed) -> Body { Body { tonnes: 30, speed } }
fn empty(speed: Speed) -> Body { Body { tonnes: 10, speed } }

test "wagons couple at exactly 6 km/h, and bump just above it" {
  expect speeds_after(loaded(6000), empty(0)) == (4500, 4500)
  expect speeds_after(loaded(6001), empty(0)) == (3750, 6750)
}

test "it's the closing speed that counts, and not the speed over the ground" {
  expect speeds_after(empty(20_000), loaded(16_000)) == (17_000, 17_000)
}

test "a bump keeps the momentum" {
  expect speeds_after(empty(20_000), loaded(12_000)) == (11_000, 15_000)
}

test "a light wagon that bumps a heavy one stops, and doesn't roll back" {
  expect speeds_after(empty(16_000), loaded(0)) == (0, 6000)
}
