// The shift and the release that are open, and that release's latest run. They're one value, so
// that none can be changed without the others.
import ./aim { aims_of, plan_from }
import ./lineup { Lineup }
import ./logbook { Bookmark, Logbook, Step, keeps_plans }
import ./numbering { ShiftNumber, duty_for }
import ./pull { refusal_of }
import ./report { Report }
import ./roster { Duty }
import ./run { Run }
import ./shift { Shove }
import ./tracks { Siding }

pub type Session {
  pub readonly number: ShiftNumber,
  pub readonly duty: Duty,
  pub readonly steps: List<Step> = [],
  pub readonly lineup: Lineup,
  pub readonly run: Run? = none,
}
  claim @duty == duty_for(@number)
  claim @lineup.whole_shift == @duty.shift and @lineup.release == @steps.size + 1
  claim if @run is some(run) { run.lineup == @lineup }

pub fn Session.new(number: ShiftNumber, steps: [Step]) -> Session {
  claim result.number == number and result.run is none

  duty = duty_for(number)
  var session = Session { number, lineup: Lineup(duty.shift), duty }
  session.open_after(steps)
  session
}

pub fn Session.bookmark(self) -> Bookmark { Bookmark { number: @number, steps: @steps } }

// Opens the release that these steps lead to. They come from storage, so it stops at any that the
// rules wouldn't have allowed.
pub fn Session.open_after(edit self, steps: [Step]) {
  claim @number == old @number and @run is none

  self = Session { number: @number, duty: @duty, lineup: Lineup(@duty.shift) }
  for step in steps {
    plan = plan_from(step.aims) else break
    if plan.size != @lineup.string.size { break }
    @release(plan)
    if @pull(step.pulled) is none { break }
  }

  @run = none
}

pub fn Session.release(edit self, plan: [Shove]) {
  claim @number == old @number and @run == Run(@lineup, plan)

  @run = Run(@lineup, plan)
}

// Goes on to the next release and returns the step that led there, unless the pull is refused.
pub fn Session.pull(edit self, siding: Siding) -> Step? {
  claim @number == old @number
  claim if result is none { identical(self, old self) }

  run = try @run
  if refusal_of(siding, run) is not none { return none }
  step = Step { aims: aims_of(run), pulled: siding }
  self = Session {
    ..self,
    steps: @steps + [step],
    lineup: Lineup.after_pull(run, siding),
    run: none,
  }

  step
}

pub fn Session.record_stars(self, edit book: Logbook) {
  spec earned = if @run is some(run) { Report(run).stars() } else { 0 }

  // A run's stars count for its own shift, and for no other.
  claim book.stars(@number) == max((old book).stars(@number), earned)
  claim every other: ShiftNumber {
    other == @number or book.stars(other) == (old book).stars(other)
  }

  claim keeps_plans(old book, book)

  if @run is some(run) { book.record_stars(@number, Report(run).stars()) }
}
