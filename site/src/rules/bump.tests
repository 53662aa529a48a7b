import ./report { Report }
import ./samples { order_at_200, play, play_at_random }
import ./shift { Kind }

test "a bump's driver is in the string, and is the wagon itself unless that was standing" (
  seed: Int,
) {
  for run in play_at_random(seed) {
    for bump in Report(run).bumps.filter(other => other.release == run.lineup.release) {
      expect run.lineup.string.has(bump.driver)
      expect (bump.driver == bump.wagon) == run.lineup.string.has(bump.wagon)
    }
  }
}

// Wagons 4 and 5 stand apart in C. Wagon 1 couples gently to 5, and 3 then drives both into 4.
test "the driver is the last wagon to strike, and not one that had only coupled on" {
  shift = Shift {
    wind: :calm,
    arrivals: List.filled(5, Kind.ink),
    orders: [order_at_200(:c, [:van])],
  }

  run = play(shift, "e120 e110 e100 c80 c50, pull e, c65 i90 c140")
  expect Report(run).bumps.map(bump => (bump.wagon, bump.struck, bump.driver))
    == [(3, :wagon(1), 3), (5, :wagon(4), 3)]
}
