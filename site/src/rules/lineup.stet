// The yard just before a release, with a string behind the crest.
import ./bump { Bump }
import ./laws/layout { can_stand }
import ./pull { levers_toward, refusal_of, wagons_in, without }
import ./report { Report, Train }
import ./run { Run }
import ./shift { ReleaseNumber, Shift, longest_string }
import ./tracks { Siding, hill_track }
import ./wagon { Levers, Wagon, WagonNumber }

// At first the switches lie for the straight road, to siding E.
const resting_levers: Levers = [:right, :left, :left, :left, :left, :right, :right, :right]

// `shift` is what's left of `whole_shift`. Its arrivals are the string, whose numbers are in
// `string`, and its orders are the trains that still wait. `standing` has the wagons that earlier
// releases left, in the order in which they last went over the hill. `departed` and `bumps` are
// from those releases too.
pub type Lineup {
  pub readonly whole_shift: Shift,
  pub readonly release: ReleaseNumber = 1,
  pub readonly shift: Shift,
  pub readonly string: List<WagonNumber>,
  pub readonly standing: List<Wagon> = [],
  pub readonly levers: Levers = resting_levers,
  pub readonly departed: List<Train> = [],
  pub readonly bumps: List<Bump> = [],
}
  claim @string.size == @shift.arrivals.size and @standing.size + @string.size <= longest_string
  claim can_stand(@standing, @levers, @shift)
  claim every wagon in @standing { wagon.track != hill_track }

pub fn Lineup.new(shift: Shift) -> Lineup {
  claim result.shift == shift and result.standing.is_empty()
  claim every place, number in result.string { number == place + 1 }

  Lineup {
    whole_shift: shift,
    shift,
    string: List.filled_by(shift.arrivals.size, place => WagonNumber(place + 1)),
  }
}

// The run's finished trains leave, and then the siding's wagons become the next string.
pub fn Lineup.after_pull(run: Run, siding: Siding) -> Lineup {
  require refusal_of(siding, run) is none

  report = Report(run)
  pulled = wagons_in(siding, run.wagons_at_rest())
  Lineup {
    whole_shift: run.lineup.whole_shift,
    release: run.lineup.release + 1,
    shift: Shift {
      ..run.lineup.shift,
      arrivals: pulled.map(wagon => wagon.kind),
      orders: report.waiting().map(train => train.order),
    },
    string: pulled.map(wagon => wagon.number),
    standing: without(report.freed() + [siding], run.wagons_at_rest()),
    levers: levers_toward(siding, run.levers_at_rest()),
    departed: report.earlier + report.trains.filter(train => train.departs()),
    bumps: report.bumps,
  }
}

pub fn Lineup.is_damaged(self, number: WagonNumber) -> Bool {
  @bumps.any(bump => bump.damages(number))
}
