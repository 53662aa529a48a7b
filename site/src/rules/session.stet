// The shift and the release that are open, and that release's latest run. They're one value, so
// that none can be changed without the others.
import ./aim { aims_of, plan_from }
import ./lineup { Lineup }
import ./logbook { Bookmark, Logbook, keeps_plans }
import ./numbering { ShiftNumber, duty_for }
import ./plans { Plans }
import ./pull { refusal_of }
import ./report { Report }
import ./roster { Duty }
import ./run { Run }
import ./shift { Shove }
import ./tracks { Siding }

pub type Session {
  pub readonly number: ShiftNumber,
  pub readonly duty: Duty,
  pub readonly trail: Plans = Plans(),
  pub readonly lineup: Lineup,
  pub readonly run: Run? = none,
}
  claim @duty == duty_for(@number)
  claim @lineup.whole_shift == @duty.shift and @lineup.release == @trail.later.size + 1
  claim if @run is some(run) { run.lineup == @lineup }

// Opens the latest release of these plans.
pub fn Session.new(number: ShiftNumber, plans: Plans) -> Session {
  claim result.number == number and result.run is none

  duty = duty_for(number)
  var session = Session { number, lineup: Lineup(duty.shift), duty }
  session.open_after(plans, plans.later.size)
  session
}

pub fn Session.bookmark(self) -> Bookmark { Bookmark { number: @number, trail: @trail } }

// Opens the release that comes after this many pulls. The plans come from storage, so it stops at
// any plan or pull that the rules wouldn't have allowed.
pub fn Session.open_after(edit self, plans: Plans, pulls: Size) {
  claim @number == old @number and @run is none

  self = Session { number: @number, duty: @duty, lineup: Lineup(@duty.shift) }
  for index, later in plans.later[..pulls] {
    plan = plan_from(plans.plan_after(index)) else break
    if plan.size != @lineup.string.size { break }
    @release(plan)
    if not @pull(later.pulled) { break }
  }

  @run = none
}

pub fn Session.release(edit self, plan: [Shove]) {
  claim @number == old @number and @run == Run(@lineup, plan)

  @run = Run(@lineup, plan)
}

// Goes on to the next release, and returns false if the pull is refused.
pub fn Session.pull(edit self, siding: Siding) -> Bool {
  claim @number == old @number
  claim if not result { identical(self, old self) }

  run = @run else return false
  if refusal_of(siding, run) is not none { return false }
  var trail = copy @trail
  trail.end_with_pull(trail.later.size, aims_of(run), siding)
  self = Session { ..self, trail, lineup: Lineup.after_pull(run, siding), run: none }
  true
}

pub fn Session.record_stars(self, edit book: Logbook) {
  spec earned = if @run is some(run) { Report(run).stars() } else { 0 }

  // A run's stars count for its own shift, and for no other.
  claim book.stars(@number) == max((old book).stars(@number), earned)
  claim every other: ShiftNumber {
    other == @number or book.stars(other) == (old book).stars(other)
  }

  claim keeps_plans(old book, book)

  if @run is some(run) { book.record_stars(@number, Report(run).stars()) }
}
