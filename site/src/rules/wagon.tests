fn wagon_for_d() -> Wagon {
  Wagon { kind: :ink, shove: Shove { siding: :d, push: 100 }, cut: 0, nose: 0 }
}

test "a wagon stands on a switch from its nose's arrival until its tail has left" {
  var wagon = wagon_for_d()
  levers: Levers = [:left; 8]
  wagon.roll_to(36 * meter, levers)
  expect not wagon.stands_on(:one)
  wagon.roll_to(36 * meter + 1, levers)
  expect wagon.stands_on(:one)
  wagon.roll_to(58 * meter - 1, levers)
  expect Switch.all.filter(switch => wagon.stands_on(switch)) == [:one, :three]
  wagon.roll_to(58 * meter, levers)
  expect not wagon.stands_on(:one)
}

test "a wagon goes the way that a switch lies, and not the way that it was sent" {
  var wagon = wagon_for_d()
  expect Switch.all.filter(switch => wagon.is_bound_for(switch)) == [:one, :three]
  wagon.roll_to(40 * meter, [:right; 8])
  expect wagon.track == :approach(:two) and wagon.is_astray()
  expect Switch.all.filter(switch => wagon.is_bound_for(switch)) == [:two]
}

test "every wagon speeds up on the hill, and slows down on the level" (kind: Kind, wind: Wind) {
  expect pull_on(kind, 29 * meter, wind) > 0
  expect pull_on(kind, 30 * meter, wind) < 0
}
