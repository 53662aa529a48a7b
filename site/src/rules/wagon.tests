import ./tracks { Siding }

fn wagon_for_d() -> Wagon {
  Wagon { number: 1, kind: :ink, shove: Shove { siding: :d, push: 100 }, cut: 0, nose: 0 }
}

test "a wagon stands on a switch from its nose's arrival until its tail has left" {
  var wagon = wagon_for_d()
  levers: Levers = [:left; 8]
  wagon.roll_to(36 * meter, levers)
  expect not wagon.stands_on(:one)
  wagon.roll_to(36 * meter + 1, levers)
  expect wagon.stands_on(:one)
  wagon.roll_to(58 * meter - 1, levers)
  expect Switch.all.filter(switch => wagon.stands_on(switch)) == [:one, :three]
  wagon.roll_to(58 * meter, levers)
  expect not wagon.stands_on(:one)
}

// Each switch on the way to a siding is listed with the meters from the crest to its toe.
test "a wagon stands on each switch of its route for 22 m, and never on any other" {
  (siding, route): (Siding, List<(Switch, Int)>) = each(
    (:a, [(:one, 36), (:three, 56), (:four, 76), (:five, 96)]),
    (:b, [(:one, 36), (:three, 56), (:four, 76), (:five, 96)]),
    (:c, [(:one, 36), (:three, 56), (:four, 76)]),
    (:d, [(:one, 36), (:three, 56)]),
    (:e, [(:one, 36), (:two, 56)]),
    (:f, [(:one, 36), (:two, 56), (:six, 76)]),
    (:g, [(:one, 36), (:two, 56), (:six, 76), (:seven, 96)]),
    (:h, [(:one, 36), (:two, 56), (:six, 76), (:seven, 96), (:eight, 116)]),
    (:i, [(:one, 36), (:two, 56), (:six, 76), (:seven, 96), (:eight, 116)]),
  )
  var levers: Levers = [:left; 8]
  for switch in Switch.all { levers[Int(switch)] = switch.side_toward(siding) }

  var wagon = Wagon { number: 1, kind: :ink, shove: Shove { siding, push: 100 }, cut: 0, nose: 0 }
  for meters in 1..150 {
    for nose in meters * meter - 1..=meters * meter + 1 {
      wagon.roll_to(nose, levers)
      under = route.filter(((_, toe)) => toe * meter < nose < (toe + 22) * meter)
      expect Switch.all.filter(switch => wagon.stands_on(switch))
        == under.map(((switch, _)) => switch)
    }
  }
}

test "a wagon goes the way that a switch lies, and not the way that it was sent" {
  var wagon = wagon_for_d()
  expect Switch.all.filter(switch => wagon.is_bound_for(switch)) == [:one, :three]
  wagon.roll_to(40 * meter, [:right; 8])
  expect wagon.track == :approach(:two) and wagon.is_astray()
  expect Switch.all.filter(switch => wagon.is_bound_for(switch)) == [:two]
}

test "every wagon speeds up on the hill, and slows down on the level" (kind: Kind, wind: Wind) {
  expect acceleration_of(kind, 29 * meter, wind) > 0
  expect acceleration_of(kind, 30 * meter, wind) < 0
}
