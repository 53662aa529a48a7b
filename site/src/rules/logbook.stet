// What the browser keeps between visits: each shift's latest plans and pulls, and its best stars.
import ./aim { Aim, blank_aims }
import ./kept { is_refit_of, refitted }
import ./lineup { Lineup }
import ./note { Note }
import ./numbering { ShiftNumber, hand_made }
import ./plans { Plans }
import ./report { Stars }
import ./shift { Shift }
import ./tracks { Siding }

// A release is known by the plans and pulls that lead to it, since another tab may have put a
// different one in its place. It's the last in `trail`, where its own plan is left empty.
pub data Bookmark { number: ShiftNumber, trail: Plans = Plans() }

pub fn Bookmark.pulls(self) -> Size { @trail.later.size }

pub type Logbook {
  pub readonly open_shift: ShiftNumber = 1,
  best_stars: Map<ShiftNumber, Stars> = Map(),
  latest_plans: Map<ShiftNumber, Plans> = Map(),
}

pub fn Logbook.new() -> Logbook { Logbook {} }

pub fn Logbook.stars(self, number: ShiftNumber) -> Stars { @best_stars.get(number) else 0 }
pub fn Logbook.plans(self, number: ShiftNumber) -> Plans { @latest_plans.get(number) else Plans() }

pub spec fn keeps_plans(before: Logbook, after: Logbook) -> Bool {
  every number: ShiftNumber { after.plans(number) == before.plans(number) }
}

spec fn keeps_stars(before: Logbook, after: Logbook) -> Bool {
  every number: ShiftNumber { after.stars(number) == before.stars(number) }
}

spec fn changes_only_plans_of(number: ShiftNumber, before: Logbook, after: Logbook) -> Bool {
  keeps_stars(before, after)
    and every other: ShiftNumber { other == number or after.plans(other) == before.plans(other) }
}

pub fn Logbook.record_opening(edit self, number: ShiftNumber) {
  claim @open_shift == number
  claim keeps_plans(old self, self) and keeps_stars(old self, self)

  @open_shift = number
}

pub fn Logbook.record_plans(edit self, number: ShiftNumber, take plans: Plans) {
  claim @plans(number) == plans and changes_only_plans_of(number, old self, self)

  @latest_plans[number] = plans
}

pub fn Logbook.has(self, at: Bookmark) -> Bool {
  spec saved = @plans(at.number)
  claim result == every index, later in at.trail.later {
    index < saved.later.size
      and later.pulled == saved.later[index].pulled
      and if index == 0 {
        at.trail.aims == saved.aims
      } else {
        at.trail.later[index - 1].aims == saved.later[index - 1].aims
      }
  }

  plans = @plans(at.number)
  if at.pulls() > plans.later.size { return false }
  for index, later in at.trail.later {
    if at.trail.plan_after(index) != plans.plan_after(index) { return false }
    if later.pulled != plans.later[index].pulled { return false }
  }

  true
}

pub fn Logbook.aims(self, at: Bookmark, shift: Shift) -> List<Aim> {
  // Whatever was saved, there's one aim for each wagon.
  claim result.size == shift.arrivals.size

  if @has(at) {
    aims = @plans(at.number).plan_after(at.pulls())
    if aims.size == shift.arrivals.size { return aims }
  }

  blank_aims(shift)
}

// The hand-made shifts and the first of overtime, then any others that have been tried, and the one
// after each that's been passed.
pub fn Logbook.shifts_on_offer(self) -> List<ShiftNumber> {
  var numbers = Set<ShiftNumber>()
  for number in 1..=hand_made.size + 1 { numbers.add(number) }
  for number, _ in @latest_plans { numbers.add(number) }
  for number, stars in @best_stars {
    numbers.add(number)
    if stars > 0 { numbers.add(number + 1) }
  }

  numbers.keys().sorted()
}

pub fn Logbook.record_stars(edit self, number: ShiftNumber, stars: Stars) {
  // A star that's been earned is never lost.
  claim @stars(number) == max(old @stars(number), stars)
  claim every other: ShiftNumber { other == number or @stars(other) == old @stars(other) }
  claim keeps_plans(old self, self)

  @best_stars[number] = max(@stars(number), stars)
}

// `lineup` is the yard that the bookmark leads to.
pub fn Logbook.record_aim(edit self, at: Bookmark, lineup: Lineup, place: Size, aim: Aim) {
  require place < lineup.shift.arrivals.size
  spec before = (old self).aims(at, lineup.shift)
  spec is_changed = (old self).has(at) and before[place] != aim
  claim changes_only_plans_of(at.number, old self, self)

  // This wagon gets the aim, and no other does. That keeps the earlier releases.
  claim if is_changed {
    @has(at) and every other, was in before {
      @aims(at, lineup.shift)[other] == if other == place { aim } else { was }
    }
  } else {
    identical(self, old self)
  }

  // Another siding drops the later releases, even those that are set aside.
  claim if is_changed and before[place].siding != aim.siding {
    @plans(at.number).later.size == at.pulls() and @plans(at.number).aside.is_empty()
  }

  // Another push keeps every plan and pull after it, and sets aside just those that no longer fit.
  claim if is_changed and before[place].siding == aim.siding {
    now = @plans(at.number).onward(at.pulls())
    now.aims == @aims(at, lineup.shift)
      and is_refit_of(now, (old self).plans(at.number).onward(at.pulls()), lineup)
  }

  previous = @aims(at, lineup.shift)
  if not @has(at) or previous[place] == aim { return }
  var aims = copy previous
  aims[place] = aim

  var plans = @plans(at.number)
  onward = if previous[place].siding == aim.siding {
    refitted(plans.onward(at.pulls()), lineup, aims)
  } else {
    Plans(aims)
  }

  plans.set_onward(at.pulls(), onward)
  @record_plans(at.number, plans)
}

// A pull is only saved after `released`, the plan that it followed.
pub fn Logbook.record_pull(edit self, at: Bookmark, released: [Aim], siding: Siding) {
  spec before = (old self).plans(at.number)
  spec index = at.pulls()
  spec is_as_before = index < before.later.size and before.later[index].pulled == siding
  claim changes_only_plans_of(at.number, old self, self)

  // A different pull keeps the earlier releases, and leaves just one more, with no plan yet. Any
  // pull is different where a release is set aside.
  claim if (old self).has(at) and before.plan_after(index) == released and not is_as_before {
    @has(at)
      and @plans(at.number).later.size == index + 1
      and @plans(at.number).plan_after(index) == released
      and @plans(at.number).later[index].pulled == siding
      and @plans(at.number).later[index].aims.is_empty()
      and @plans(at.number).aside.is_empty()
  } else {
    identical(self, old self)
  }

  var plans = @plans(at.number)
  pulls = at.pulls()
  if not @has(at) or plans.plan_after(pulls) != released { return }
  if plans.later.get(pulls)?.pulled == siding { return }
  plans.end_with_pull(pulls, released, siding)
  @record_plans(at.number, plans)
}

// Brings back the releases that `was` had, so long as all that leads to them is as it was then.
pub fn Logbook.restore_releases(edit self, number: ShiftNumber, was: Plans) {
  spec before = (old self).plans(number)
  claim changes_only_plans_of(number, old self, self)

  // No plan or pull is lost.
  claim @plans(number).aims == before.aims
  claim every index, later in before.later { @plans(number).later.get(index) == later }
  claim if not before.aside.is_empty() { identical(self, old self) }

  plans = @plans(number)
  if plans.aims == was.aims and was.later.starts_with(plans.later) and plans.aside.is_empty() {
    @record_plans(number, Plans { ..plans, later: was.later, aside: was.aside })
  }
}

// Adds what a saved note says, and changes nothing else. Stars count in any order, but a note of
// plans or of the open shift replaces the one before, so the newest has to come last.
pub fn Logbook.take_in(edit self, note: Note) {
  claim every number: ShiftNumber {
    @stars(number)
      == if note.fact is :earned(own, stars) and own == number {
        max(old @stars(number), stars)
      } else {
        old @stars(number)
      }
  }

  claim every number: ShiftNumber {
    @plans(number)
      == if note.fact is :planned(own, plans) and own == number {
        plans
      } else {
        (old self).plans(number)
      }
  }

  match note.fact {
    :opened(number) => @record_opening(number)
    :earned(number, stars) => @record_stars(number, stars)
    :planned(number, plans) => @record_plans(number, plans)
  }
}
