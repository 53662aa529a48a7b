// The shift that's open, and its latest run. They're one value, so that neither can be changed
// without the other.
import ./lineup { Lineup }
import ./logbook { Logbook, keeps_plans }
import ./overtime { ShiftNumber, duty_for }
import ./report { Report }
import ./roster { Duty }
import ./run { Run }
import ./shift { Shove }

pub type Session {
  pub readonly number: ShiftNumber,
  pub readonly duty: Duty,
  pub readonly run: Run? = none,
}
  claim @duty == duty_for(@number)
  claim if @run is some(run) { run.lineup.shift == @duty.shift }

pub fn Session.new(number: ShiftNumber) -> Session {
  claim result.number == number and result.run is none

  Session { number, duty: duty_for(number) }
}

pub fn Session.release(edit self, plan: [Shove]) {
  claim @number == old @number and @run == Run(Lineup(@duty.shift), plan)

  @run = Run(Lineup(@duty.shift), plan)
}

pub fn Session.record_stars(self, edit book: Logbook) {
  spec earned = if @run is some(run) { Report(run).stars() } else { 0 }

  // A run's stars count for its own shift, and for no other.
  claim book.stars(@number) == max((old book).stars(@number), earned)
  claim every other: ShiftNumber {
    other == @number or book.stars(other) == (old book).stars(other)
  }

  claim keeps_plans(old book, book)

  if @run is some(run) { book.record_stars(@number, Report(run).stars()) }
}
