// Once everything is at rest: which trains leave, with what bumps and gaps, for how many stars.
import ./bump { Bump, driver_of, struck_in }
import ./laws/layout { keep_clear }
import ./meeting { Meeting }
import ./run { Run }
import ./shift { Kind, Order, ReleaseNumber }
import ./tracks { Siding }
import ./units { kmh }
import ./wagon { Wagon, WagonNumber }

pub type Stars = Int where 0 <= it <= 3

// The wagon at `place` in the run's list stopped this far short of the wagon or engine in front.
pub data Gap { place: Size, number: WagonNumber, distance: Int }

// `wagons` are those that stand in the order's siding, from the engine back. A straggler stands
// outside the siding but is coupled to them, so they can't leave without it. All this is as it was
// after `release`.
pub data Train {
  order: Order,
  release: ReleaseNumber,
  wagons: List<Kind>,
  numbers: List<WagonNumber>,
  straggler: WagonNumber? = none,
  bumps: List<Bump>,
  gaps: List<Gap>,
}

pub fn Train.departs(self) -> Bool { @wagons == @order.wagons and @straggler is none }

// `earlier` has the trains that left before this release, and `trains` has the rest. `bumps` has
// every bump of the shift so far, including those to wagons that are in no train.
pub data Report {
  release: ReleaseNumber,
  booked: ReleaseNumber,
  earlier: List<Train>,
  trains: List<Train>,
  bumps: List<Bump>,
}

pub fn Report.new(run: Run) -> Report {
  spec wagons = run.wagons_at_rest()

  claim result.release == run.lineup.release and result.booked == run.lineup.shift.booked
  claim result.earlier == run.lineup.departed

  // A train leaves just when its wagon list exactly matches the order, with nothing else coupled
  // on.
  claim result.trains.size == run.lineup.shift.orders.size
  claim every index, order in run.lineup.shift.orders {
    result.trains[index].order == order
      and result.trains[index].release == run.lineup.release
      and result.trains[index].departs()
        == (standing_in(order, wagons) == order.wagons and comes_away_whole(order, wagons))
  }

  claim every train in result.trains {
    train.numbers == wagons
      .filter(wagon => wagon.track == :siding(train.order.siding))
      .map(wagon => wagon.number)
  }

  // It lists every bump and every gap, and nothing that wasn't one.
  claim result.bumps
    == run.lineup.bumps + run.meetings
      .filter(meeting => meeting.closing_speed > 6 * kmh)
      .map(meeting => bump_of(meeting, run))
  claim every train in result.trains {
    train.bumps == result.bumps.filter(bump => touches_siding(bump, train.order, wagons))
      and lists_gaps(train.gaps, train.order, wagons)
  }

  release = run.lineup.release
  bumps = run.lineup.bumps
    + run.meetings.filter(meeting => meeting.is_bump()).map(meeting => bump_of(meeting, run))
  Report {
    release,
    booked: run.lineup.shift.booked,
    earlier: run.lineup.departed,
    trains: run.lineup.shift.orders.map(
      order => inspect(order, release, run.wagons_at_rest(), bumps)
    ),
    bumps,
  }
}

fn bump_of(meeting: Meeting, run: Run) -> Bump {
  spec then = run.frames[meeting.tick].wagons
  claim result.closing_speed == meeting.closing_speed and result.wagon == then[meeting.place].number
  claim match meeting.struck {
    some(place) => result.struck == :wagon(then[place].number)
    none => result.struck is not :wagon(_)
  }

  wagons = run.frames[meeting.tick].wagons
  Bump {
    release: run.lineup.release,
    wagon: wagons[meeting.place].number,
    driver: driver_of(meeting, run),
    struck: struck_in(meeting, wagons, run.lineup.shift),
    closing_speed: meeting.closing_speed,
  }
}

// What someone would see who walked back along the siding from its engine.
spec fn standing_in(order: Order, wagons: [Wagon]) -> [Kind] {
  wagons
    .filter(wagon => wagon.track == :siding(order.siding))
    .sorted_by(wagon => wagon.nose)
    .reversed()
    .map(wagon => wagon.kind)
}

spec fn comes_away_whole(order: Order, wagons: [Wagon]) -> Bool {
  every inside in wagons {
    every other in wagons {
      if inside.track == :siding(order.siding) and other.cut == inside.cut {
        other.track == inside.track
      }
    }
  }
}

spec fn touches_siding(bump: Bump, order: Order, wagons: [Wagon]) -> Bool {
  any wagon in wagons {
    wagon.track == :siding(order.siding)
      and (bump.wagon == wagon.number or bump.struck == :wagon(wagon.number))
  }
}

// Whether the next thing along the siding from this wagon is `distance` away. That's another
// wagon's tail, or if there's none, the engine.
spec fn stands_back(wagon: Wagon, distance: Int, order: Order, wagons: [Wagon]) -> Bool {
  if wagon.track != :siding(order.siding) { return false }
  if not any other in wagons { is_beyond(other, wagon) } {
    return wagon.nose + distance == order.engine
  }

  (any other in wagons {
    is_beyond(other, wagon) and other.tail() == wagon.nose + distance
  })
    and every other in wagons {
      if is_beyond(other, wagon) { other.tail() >= wagon.nose + distance }
    }
}

spec fn is_beyond(other: Wagon, wagon: Wagon) -> Bool {
  other.track == wagon.track and other.nose > wagon.nose
}

// Each wagon that stands back at all is listed once, with its distance.
pub spec fn lists_gaps(gaps: [Gap], order: Order, wagons: [Wagon]) -> Bool {
  (every gap in gaps {
    gap.distance > 0
      and gap.place < wagons.size
      and gap.number == wagons[gap.place].number
      and stands_back(wagons[gap.place], gap.distance, order, wagons)
  })
    and (every index in 1..gaps.size { gaps[index - 1].place < gaps[index].place })
    and every place, wagon in wagons {
      if leaves_gap(wagon, order, wagons) {
        any gap in gaps { gap.place == place }
      }
    }
}

// A wagon in the siding leaves a gap unless it has reached the engine, or another wagon there.
spec fn leaves_gap(wagon: Wagon, order: Order, wagons: [Wagon]) -> Bool {
  wagon.track == :siding(order.siding)
    and wagon.nose < order.engine
    and not any other in wagons { other.track == wagon.track and other.tail() == wagon.nose }
}

// Wagons can't overtake, so the order of release is also their order in a siding.
fn inspect(order: Order, release: ReleaseNumber, wagons: [Wagon], bumps: [Bump]) -> Train {
  proved require keep_clear(wagons)
  claim result.order == order and result.wagons == standing_in(order, wagons)
  claim (result.straggler is none) == comes_away_whole(order, wagons)
  claim result.bumps == bumps.filter(bump => touches_siding(bump, order, wagons))
  claim lists_gaps(result.gaps, order, wagons)

  proof stand_in_order(order.siding, wagons)
  Train {
    order,
    release,
    wagons: wagons.filter(wagon => is_in(order, wagon)).map(wagon => wagon.kind),
    numbers: wagons.filter(wagon => is_in(order, wagon)).map(wagon => wagon.number),
    straggler: straggler_of(order, wagons),
    bumps: bumps.filter(
      bump => wagons.any(wagon => is_in(order, wagon) and bump.damages(wagon.number))
    ),
    gaps: gaps_in(order, wagons),
  }
}

pub proof fn stand_in_order(siding: Siding, wagons: [Wagon]) {
  require keep_clear(wagons)

  spec inside = wagons.filter(wagon => wagon.track == :siding(siding))
  claim inside.sorted_by(wagon => wagon.nose).reversed() == inside

  prove every later in 0..inside.size {
    every earlier in 0..later { inside[later].nose < inside[earlier].nose }
  }

  permutation_sorted(
    inside.sorted_by(wagon => wagon.nose),
    inside.reversed(),
    (a, b) => a.nose < b.nose,
  )
}

fn is_in(order: Order, wagon: Wagon) -> Bool { wagon.track == :siding(order.siding) }

fn straggler_of(order: Order, wagons: [Wagon]) -> WagonNumber? {
  claim (result is none) == comes_away_whole(order, wagons)

  wagons.first_where(
    wagon => not is_in(order, wagon)
      and wagons.any(other => is_in(order, other) and other.cut == wagon.cut)
  )?.number
}

fn gaps_in(order: Order, wagons: [Wagon]) -> List<Gap> {
  proved require keep_clear(wagons)
  claim lists_gaps(result, order, wagons)

  var gaps = List<Gap>()
  var coupling: Int = order.engine
  for place, wagon in wagons {
    invariant every earlier in 0..place {
      if is_in(order, wagons[earlier]) { wagons[earlier].tail() >= coupling }
    }

    invariant (any earlier in 0..place {
      is_in(order, wagons[earlier]) and wagons[earlier].tail() == coupling
    })
      or (coupling == order.engine
        and every earlier in 0..place { not is_in(order, wagons[earlier]) })

    if not is_in(order, wagon) { continue }
    if wagon.nose < coupling {
      gaps.push(Gap { place, number: wagon.number, distance: coupling - wagon.nose })
    }

    coupling = wagon.tail()
  }

  gaps
}

pub fn Report.waiting(self) -> List<Train> { @trains.filter(train => not train.departs()) }

// The sidings whose trains leave after this release.
pub fn Report.freed(self) -> List<Siding> {
  @trains.filter(train => train.departs()).map(train => train.order.siding)
}

pub fn Report.all_trains(self) -> List<Train> { @earlier + @trains }
pub fn Report.departures(self) -> Size { @all_trains().count(train => train.departs()) }
pub fn Report.gap_count(self) -> Int { @all_trains().sum(train => train.gaps.size) }

pub fn Report.bumps_outside_trains(self) -> List<Bump> {
  trains = @all_trains()
  @bumps.filter(bump => not trains.any(train => train.bumps.has(bump)))
}

// Trains are waiting, but the shift isn't due to be over yet.
pub fn Report.has_more_booked(self) -> Bool { @release < @booked and not @waiting().is_empty() }

// Getting every train away earns a star. Within the booking, there's then one for no bumps, and one
// for no gaps.
pub fn Report.stars(self) -> Stars {
  spec all_depart = every train in @trains { train.departs() }
  spec is_late = @release > @booked
  spec has_no_gaps = every train in @earlier + @trains { train.gaps.is_empty() }
  claim (result > 0) == all_depart
  claim (result == 1) == (all_depart and (is_late or (not @bumps.is_empty() and not has_no_gaps)))
  claim (result == 3) == (all_depart and not is_late and @bumps.is_empty() and has_no_gaps)

  if not @trains.all(train => train.departs()) { return 0 }
  if @release > @booked { return 1 }
  1 + Int(@bumps.is_empty()) + Int(@all_trains().all(train => train.gaps.is_empty()))
}
