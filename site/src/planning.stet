// The shift and the release that are open, the plan that the player is making, and its latest run.
import ./rules/aim { Aim, aims_of, plan_from }
import ./rules/logbook { Bookmark }
import ./rules/numbering { ShiftNumber }
import ./rules/session { Session }
import ./rules/shift { hardest_push, softest_push }
import ./rules/tracks { Siding }
import ./saved

// A shift opens on its latest release.
fn resume(chosen: ShiftNumber) -> Session { Session(chosen, saved.logbook.plans(chosen)) }

pub var session = resume(saved.logbook.open_shift)
pub live number = @session.number
pub live duty = @session.duty
pub live bookmark = @session.bookmark()
pub live lineup = @session.lineup
pub live shift = @lineup.shift

// The plan is kept only in the logbook, since a copy would miss what another tab does to it.
pub live aims = saved.logbook.aims(@bookmark, @shift)
pub live plan = plan_from(@aims)
pub live shift_plans = saved.logbook.plans(@number)

// This leaves out any releases that are set aside.
pub live release_count = @shift_plans.later.size + 1
pub live is_overtaken = not saved.logbook.has(@bookmark)

// The place in the string of the wagon that the controls act on.
pub var selected: Size = 0
pub live aim = @aims[@selected]
pub live kind = @shift.arrivals[@selected]

// Which wagon of which release that is. A drag or a held key lets go if this changes under it.
pub data Pick { release: Bookmark, place: Size }
pub live pick = Pick { release: @bookmark, place: @selected }

tested claim @selected < @aims.size == @shift.arrivals.size

// The page moves by way of navigation.stet, which also ends any run or pull that's being shown.
pub fn load_shift(chosen: ShiftNumber) {
  @session = resume(chosen)
  @selected = 0
  saved.save_opening(chosen)
}

pub fn load_release(release: Int) {
  @session.open_after(@shift_plans, release - 1)
  @selected = 0

  // A release that has a later one has been run, so its cards can say how it goes.
  if release < @release_count { run_plan() }
}

// Another tab has changed what leads to the open release. It may be on another yard now, or gone.
pub fn catch_up() {
  (string, place) = (copy @lineup.string, copy @selected)
  load_release(min(@lineup.release, @release_count))
  if @lineup.string == string { @selected = place }
}

pub fn run_plan() { @session.release(@plan else return) }

pub fn pull(siding: Siding) {
  (from, released) = (copy @bookmark, aims_of(@session.run else return))
  if not @session.pull(siding) { return }
  @selected = 0
  saved.save_pull(from, released, siding)
}

pub fn select(place: Int) { @selected = place.floor_mod(@aims.size) }

pub fn select_unaimed() {
  @selected = @aims.find_where(other => other.siding is none) else return
}

pub fn set_aim(chosen: Aim) {
  if chosen != @aim { saved.save_aim(@bookmark, @lineup, @selected, chosen) }
}

pub fn set_siding(siding: Siding) { set_aim(Aim { ..@aim, siding }) }

pub fn set_push(push: Int) {
  set_aim(Aim { ..@aim, push: push.clamp(softest_push, hardest_push) })
}
