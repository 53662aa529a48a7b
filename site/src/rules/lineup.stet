// The yard just before a release, with a string behind the crest.
import ./bump { Bump }
import ./laws/layout { can_stand, is_on_the_rails }
import ./laws/pulling {
  are_made_of, can_still_stand, each_goes_one_way, is_in_the_way, leaves_in, road_is_set_under,
  stand_alike, stays, stragglers_are_in_the_way, times_aboard, times_among, times_in, wait_apart,
}
import ./pull { left_after_pull, levers_toward, refusal_of, wagons_in, with_cuts_renumbered }
import ./report { Report, Train, stand_in_order }
import ./run { Run }
import ./shift { ReleaseNumber, Shift, have_own_sidings, longest_string }
import ./tracks { Siding, Switch, hill_track, lies_beyond }
import ./wagon { Levers, Wagon, WagonNumber }

// At first the switches lie for the straight road, to siding E.
const resting_levers: Levers = [:right, :left, :left, :left, :left, :right, :right, :right]

// `shift` is what's left of `whole_shift`. Its arrivals are the string, whose numbers are in
// `string`, and its orders are the trains that still wait. `standing` has the wagons that earlier
// releases left, in the order in which they last went over the hill. `earlier_strings`,
// `departed` and `bumps` are from those releases too.
pub type Lineup {
  pub readonly whole_shift: Shift,
  pub readonly release: ReleaseNumber = 1,
  pub readonly shift: Shift,
  pub readonly string: List<WagonNumber>,
  pub readonly standing: List<Wagon> = [],
  pub readonly levers: Levers = resting_levers,
  pub readonly earlier_strings: List<List<WagonNumber>> = [],
  pub readonly departed: List<Train> = [],
  pub readonly bumps: List<Bump> = [],
}
  claim @string.size == @shift.arrivals.size and @standing.size + @string.size <= longest_string
  claim @shift.wind == @whole_shift.wind and @shift.booked == @whole_shift.booked
  claim can_stand(@standing, @levers, @shift)
  claim every wagon in @standing { wagon.track != hill_track }
  claim every later in 0..@shift.orders.size {
    every earlier in 0..later { @shift.orders[earlier].siding != @shift.orders[later].siding }
  }
  // Every wagon is in exactly one place: the yard, the string or one departed train.
  claim every number: Int {
    times_among(@standing, number) + times_in(@string, number) + times_aboard(@departed, number)
      == Int(1 <= number <= @whole_shift.arrivals.size)
  }

pub fn Lineup.new(shift: Shift) -> Lineup {
  // A wagon would leave in two trains if they shared its siding.
  require have_own_sidings(shift.orders)
  claim result.shift == shift and result.standing.is_empty()
  claim every place, number in result.string { number == place + 1 }

  Lineup {
    whole_shift: shift,
    shift,
    string: List.filled_by(shift.arrivals.size, place => WagonNumber(place + 1)),
  }
}

// The run's finished trains leave, and then the siding's wagons become the next string.
pub fn Lineup.after_pull(run: Run, siding: Siding) -> Lineup {
  require refusal_of(siding, run) is none
  spec wagons = run.wagons_at_rest()
  spec trains = Report(run).trains
  spec furthest_first =
    wagons.filter(wagon => wagon.track == :siding(siding)).sorted_by(wagon => wagon.nose).reversed()
  claim result.whole_shift == run.lineup.whole_shift and result.release == run.lineup.release + 1

  // The siding's wagons become the string, and only the trains that couldn't leave still wait.
  claim result.string == furthest_first.map(wagon => wagon.number)
  claim result.shift.arrivals == furthest_first.map(wagon => wagon.kind)
  claim result.shift.orders == trains.filter(train => not train.departs()).map(train => train.order)
  claim result.departed == run.lineup.departed + trains.filter(train => train.departs())

  // Every other wagon stays as it stands, and none of them is on the way back.
  claim stand_alike(wagons.filter(wagon => stays(wagon, siding, trains)), result.standing)
  claim every wagon in result.standing { not is_in_the_way(wagon, siding) }

  // The road is set, but no switch moves under a wagon that's still in the yard.
  claim every switch: Switch {
    if lies_beyond(:siding(siding), switch) {
      result.levers[Int(switch)] == switch.side_toward(siding)
    }
  }

  claim every switch: Switch {
    if any wagon in wagons { wagon.covers(switch) and not leaves_in(trains, wagon) } {
      result.levers[Int(switch)] == run.levers_at_rest()[Int(switch)]
    }
  } by {
    if wagons.first_where(wagon => wagon.covers(switch) and not leaves_in(trains, wagon))
        is some(holder) {
      road_is_set_under(holder, run.levers_at_rest(), siding, switch)
    }
  }

  // No damage is undone.
  claim result.bumps == Report(run).bumps

  proof stand_in_order(siding, wagons)
  proof stragglers_are_in_the_way(wagons, siding)
  prove every wagon in wagons { leaves_in(trains, wagon) or not is_in_the_way(wagon, siding) }

  report = Report(run)
  prove are_made_of(report.trains, wagons)
  prove every train in report.trains { train.order.siding != siding or not train.departs() }
  pulled = wagons_in(siding, run.wagons_at_rest())
  left = left_after_pull(siding, run.wagons_at_rest(), report.trains)
  standing = with_cuts_renumbered(left)
  string = pulled.map(wagon => wagon.number)
  departed = report.earlier + report.trains.filter(train => train.departs())
  levers = levers_toward(siding, run.levers_at_rest())
  shift = Shift {
    ..run.lineup.shift,
    arrivals: pulled.map(wagon => wagon.kind),
    orders: report.waiting().map(train => train.order),
  }

  proof wait_apart(report.trains, wagons, shift.orders)
  prove every wagon in standing { not is_in_the_way(wagon, siding) }
  prove can_stand(standing, levers, shift) by {
    prove every order in shift.orders { run.lineup.shift.orders.has(order) }
    prove every other: Siding { shift.end_of(other) >= run.lineup.shift.end_of(other) } by {
      no_end_comes_nearer(run.lineup.shift, shift, other)
    }

    prove every wagon in left { is_on_the_rails(wagon, levers) } by {
      stays_on_the_rails(wagon, run.levers_at_rest(), siding)
    }

    can_still_stand(
      wagons,
      left,
      standing,
      (run.levers_at_rest(), levers),
      (run.lineup.shift, shift),
    )
  }

  prove every number: Int {
    times_among(standing, number) + times_in(string, number) + times_aboard(departed, number)
      == Int(1 <= number <= run.lineup.whole_shift.arrivals.size)
  } by {
    loses_no_wagon(run, report, siding, number)
    prove times_among(standing, number) == times_among(left, number)
    prove times_in(string, number) == times_among(pulled, number)
  }

  Lineup {
    whole_shift: run.lineup.whole_shift,
    release: run.lineup.release + 1,
    shift,
    string,
    standing,
    levers,
    earlier_strings: run.lineup.earlier_strings + [run.lineup.string],
    departed,
    bumps: report.bumps,
  }
}

proof fn no_end_comes_nearer(before: Shift, after: Shift, siding: Siding) {
  require have_own_sidings(before.orders), every order in after.orders { before.orders.has(order) }
  claim after.end_of(siding) >= before.end_of(siding)
}

proof fn stays_on_the_rails(wagon: Wagon, levers: Levers, siding: Siding) {
  require is_on_the_rails(wagon, levers), not is_in_the_way(wagon, siding)
  claim is_on_the_rails(wagon, levers_toward(siding, levers))
}

proof fn loses_no_wagon(run: Run, report: Report, siding: Siding, number: Int) {
  spec wagons = run.wagons_at_rest()

  require are_made_of(report.trains, wagons), report.earlier == run.lineup.departed
  require every train in report.trains { train.order.siding != siding or not train.departs() }

  claim times_among(wagons.filter(wagon => stays(wagon, siding, report.trains)), number)
      + times_among(wagons.filter(wagon => wagon.track == :siding(siding)), number)
      + times_aboard(report.earlier + report.trains.filter(train => train.departs()), number)
    == Int(1 <= number <= run.lineup.whole_shift.arrivals.size)

  each_goes_one_way(wagons, siding, report.trains, number)
  prove times_among(wagons, number) == times_in(wagons.map(wagon => wagon.number), number)
  prove times_among(wagons, number)
    == times_among(run.lineup.standing, number) + times_in(run.lineup.string, number)
}

// The release in which a wagon last went over the hill, unless it's in this string.
pub fn Lineup.last_pushed_in(self, number: WagonNumber) -> Int? {
  if @string.has(number) { return none }
  @earlier_strings.find_last_where(string => string.has(number)).map(index => index + 1)
}

pub fn Lineup.is_damaged(self, number: WagonNumber) -> Bool {
  @bumps.any(bump => bump.damages(number))
}
