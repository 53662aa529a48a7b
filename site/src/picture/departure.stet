// How a finished train leaves. Its engine backs up to close any gaps, and then takes it away.
// `elapsed` counts the ticks since the yard came to rest, and the results are in meters.
import ../rules/laws/layout { keep_clear, touches }
import ../rules/report { Report, Train, lists_gaps }
import ../rules/run { Run }
import ../rules/units { in_meters }
import ../rules/wagon { Wagon }

const backing_starts = 50.0
const backing_ticks = 90.0
pub const leaving_starts = 150.0
pub const departure_ticks = 400

// This is enough to take a train out of the picture, even from the very start of a siding.
const leaving_meters = 220.0

pub fn engine_travel(train: Train, elapsed: F64) -> F64 {
  claim if not train.departs() { result == 0.0 }

  travel(train, 0, elapsed)
}

// A wagon goes with the train in whose siding it stands, if there is one.
pub fn travel_with(trains: [Train], wagon: Wagon, place: Size, elapsed: F64) -> F64 {
  claim result == 0.0 or any leaving in trains {
    leaving.departs() and wagon.track == :siding(leaving.order.siding)
  }

  train = trains.first_where(other => wagon.track == :siding(other.order.siding)) else return 0.0
  wagon_travel(train, place, elapsed)
}

pub fn wagon_travel(train: Train, place: Size, elapsed: F64) -> F64 {
  travel(train, train.gaps.filter(gap => gap.place <= place).sum(gap => gap.distance), elapsed)
}

// `slack` is how far the engine has to back up before this part of the train is moved.
fn travel(train: Train, slack: Int, elapsed: F64) -> F64 {
  claim if not train.departs() { result == 0.0 }

  if not train.departs() { return 0.0 }
  backing = ((elapsed - backing_starts) / backing_ticks).clamp(0.0, 1.0)
  leaving = max((elapsed - leaving_starts) / (F64(departure_ticks) - leaving_starts), 0.0)
  backed = in_meters(train.gaps.sum(gap => gap.distance)) * backing * (2.0 - backing)
  leaving_meters * leaving * leaving - max(backed - in_meters(slack), 0.0)
}

// The two wagons at a coupling are always moved by the same distance.
pub proof fn couplings_outlast_departure(
  run: Run,
  report: Report,
  behind: Size,
  ahead: Size,
  elapsed: F64,
) {
  spec wagons = run.wagons_at_rest()

  require Report(run) returns _, report == Report(run)
  require ahead < behind < wagons.size
  require wagons[behind].cut == wagons[ahead].cut and touches(wagons[behind], wagons[ahead])

  claim identical(
    travel_with(report.trains, wagons[behind], behind, elapsed),
    travel_with(report.trains, wagons[ahead], ahead, elapsed),
  )

  prove every train in report.trains {
    if wagons[behind].track == wagons[ahead].track == :siding(train.order.siding) {
      train.gaps.filter(gap => gap.place <= behind) == train.gaps.filter(gap => gap.place <= ahead)
    }
  } by {
    no_gap_between(train, wagons, behind, ahead)
  }
}

proof fn no_gap_between(train: Train, wagons: [Wagon], behind: Size, ahead: Size) {
  require keep_clear(wagons), lists_gaps(train.gaps, train.order, wagons)
  require ahead < behind < wagons.size, touches(wagons[behind], wagons[ahead])
  require wagons[behind].track == wagons[ahead].track == :siding(train.order.siding)
  claim train.gaps.filter(gap => gap.place <= behind)
    == train.gaps.filter(gap => gap.place <= ahead)

  filter_same(train.gaps, gap => gap.place <= behind, gap => gap.place <= ahead)
}
