// How a finished train leaves. Its engine backs up to close any gaps, and then pulls it away.
// `elapsed` counts the ticks since the yard came to rest, and the results are in meters.
import ../rules/report { Train }
import ../rules/units { in_meters }

const backing_starts = 50.0
const backing_ticks = 90.0
pub const pulling_starts = 150.0
pub const departure_ticks = 400

// This is enough to take a train out of the picture, even from the very start of a siding.
const meters_pulled = 220.0

pub fn engine_travel(train: Train, elapsed: F64) -> F64 { travel(train, 0, elapsed) }

pub fn wagon_travel(train: Train, place: Size, elapsed: F64) -> F64 {
  travel(train, train.gaps.filter(gap => gap.wagon <= place).sum(gap => gap.distance), elapsed)
}

// `slack` is how far the engine has to back up before this part of the train is moved.
fn travel(train: Train, slack: Int, elapsed: F64) -> F64 {
  claim if not train.departs() { result == 0.0 }

  if not train.departs() { return 0.0 }
  backing = ((elapsed - backing_starts) / backing_ticks).clamp(0.0, 1.0)
  pulling = max((elapsed - pulling_starts) / (F64(departure_ticks) - pulling_starts), 0.0)
  backed = in_meters(train.gaps.sum(gap => gap.distance)) * backing * (2.0 - backing)
  meters_pulled * pulling * pulling - max(backed - in_meters(slack), 0.0)
}
