// What the browser keeps between visits: each shift's latest plans and pulls, and its best stars.
import json { Json }
import ./aim { Aim, blank_aims }
import ./kept { Kept, Outcome, Sequel, outcomes_of }
import ./lineup { Lineup }
import ./note { Note }
import ./numbering { ShiftNumber, hand_made }
import ./report { Stars }
import ./shift { Shift }
import ./tracks { Siding }

// A later release has the siding that was pulled to make its string, and the plan for that string.
pub data Later is Json { pulled: Siding, aims: List<Aim> = [] }

// `aims` is the plan for the first release. `later` has the releases that can be opened, and
// `aside` those after them that a change of push has set aside.
pub data Plans is Json { aims: List<Aim>, later: List<Later>, aside: List<Kept> }

pub fn Plans.new(aims: List<Aim> = []) -> Plans { Plans { aims, later: [], aside: [] } }

// A plan that was released, and the pull that came after it.
pub data Step { aims: List<Aim>, pulled: Siding }

// A release is known by the steps that lead to it, since another tab may have put a different one
// in its place.
pub data Bookmark { number: ShiftNumber, steps: List<Step> = [] }

fn Plans.plan_after(self, pulls: Size) -> List<Aim> {
  if pulls == 0 { @aims } else { @later[pulls - 1].aims }
}

fn Plans.step(self, index: Size) -> Step {
  Step { aims: @plan_after(index), pulled: @later[index].pulled }
}

pub fn Plans.sequel(self, pulls: Size) -> Sequel {
  Sequel { later: @later[pulls..], aside: @aside }
}

// What the pull for the first release that's set aside would do as things are.
pub fn Plans.misfit(self, shift: Shift) -> Outcome? {
  first = try @aside.first()
  outcomes_of(Lineup(shift), @aims, @later + [first.release]).get(@later.size)
}

pub fn Plans.steps(self) -> List<Step> { List.filled_by(@later.size, index => @step(index)) }

pub type Logbook {
  pub readonly open_shift: ShiftNumber = 1,
  best_stars: Map<ShiftNumber, Stars> = Map(),
  latest_plans: Map<ShiftNumber, Plans> = Map(),
}

pub fn Logbook.new() -> Logbook { Logbook {} }

pub fn Logbook.stars(self, number: ShiftNumber) -> Stars { @best_stars.get(number) else 0 }
pub fn Logbook.plans(self, number: ShiftNumber) -> Plans { @latest_plans.get(number) else Plans() }

pub spec fn keeps_plans(before: Logbook, after: Logbook) -> Bool {
  every number: ShiftNumber { after.plans(number) == before.plans(number) }
}

spec fn keeps_stars(before: Logbook, after: Logbook) -> Bool {
  every number: ShiftNumber { after.stars(number) == before.stars(number) }
}

spec fn changes_only_plans_of(number: ShiftNumber, before: Logbook, after: Logbook) -> Bool {
  keeps_stars(before, after)
    and every other: ShiftNumber { other == number or after.plans(other) == before.plans(other) }
}

pub fn Logbook.record_opening(edit self, number: ShiftNumber) {
  claim @open_shift == number
  claim keeps_plans(old self, self) and keeps_stars(old self, self)

  @open_shift = number
}

pub fn Logbook.record_plans(edit self, number: ShiftNumber, take plans: Plans) {
  claim @plans(number) == plans and changes_only_plans_of(number, old self, self)

  @latest_plans[number] = plans
}

pub fn Logbook.has(self, at: Bookmark) -> Bool {
  spec saved = @plans(at.number)
  claim result == every index, step in at.steps {
    index < saved.later.size
      and step.pulled == saved.later[index].pulled
      and step.aims == if index == 0 { saved.aims } else { saved.later[index - 1].aims }
  }

  plans = @plans(at.number)
  if at.steps.size > plans.later.size { return false }
  for index, step in at.steps {
    if plans.step(index) != step { return false }
  }

  true
}

pub fn Logbook.aims(self, at: Bookmark, shift: Shift) -> List<Aim> {
  // Whatever was saved, there's one aim for each wagon.
  claim result.size == shift.arrivals.size

  if @has(at) {
    aims = @plans(at.number).plan_after(at.steps.size)
    if aims.size == shift.arrivals.size { return aims }
  }

  blank_aims(shift)
}

// The hand-made shifts and the first of overtime, then any others that have been tried, and the one
// after each that's been passed.
pub fn Logbook.shifts_on_offer(self) -> List<ShiftNumber> {
  var numbers = Set<ShiftNumber>()
  for number in 1..=hand_made.size + 1 { numbers.add(number) }
  for number, _ in @latest_plans { numbers.add(number) }
  for number, stars in @best_stars {
    numbers.add(number)
    if stars > 0 { numbers.add(number + 1) }
  }

  numbers.keys().sorted()
}

pub fn Logbook.record_stars(edit self, number: ShiftNumber, stars: Stars) {
  // A star that's been earned is never lost.
  claim @stars(number) == max(old @stars(number), stars)
  claim every other: ShiftNumber { other == number or @stars(other) == old @stars(other) }
  claim keeps_plans(old self, self)

  @best_stars[number] = max(@stars(number), stars)
}

// `lineup` is the yard that the bookmark leads to.
pub fn Logbook.record_aim(edit self, at: Bookmark, lineup: Lineup, place: Size, aim: Aim) {
  require place < lineup.shift.arrivals.size
  spec before = (old self).aims(at, lineup.shift)
  spec is_changed = (old self).has(at) and before[place] != aim
  claim changes_only_plans_of(at.number, old self, self)

  // This wagon gets the aim, and no other does. That keeps the earlier releases.
  claim if is_changed {
    @has(at) and every other, was in before {
      @aims(at, lineup.shift)[other] == if other == place { aim } else { was }
    }
  } else {
    identical(self, old self)
  }

  // Another siding drops the later releases, even those that are set aside.
  claim if is_changed and before[place].siding != aim.siding {
    @plans(at.number).later.size == at.steps.size and @plans(at.number).aside.is_empty()
  }

  // Another push keeps every plan and pull after it, and sets aside just those that no longer fit.
  claim if is_changed and before[place].siding == aim.siding {
    @plans(at.number)
      .sequel(at.steps.size)
      .is_refit_of(
        (old self).plans(at.number).sequel(at.steps.size),
        lineup,
        before,
        @aims(at, lineup.shift),
      )
  }

  previous = @aims(at, lineup.shift)
  if not @has(at) or previous[place] == aim { return }
  var aims = copy previous
  aims[place] = aim

  var plans = @plans(at.number)
  pulls = at.steps.size
  sequel = if previous[place].siding == aim.siding {
    plans.sequel(pulls).refitted(lineup, previous, aims)
  } else {
    Sequel {}
  }

  plans.later = plans.later[..pulls] + sequel.later
  plans.aside = sequel.aside
  if pulls == 0 { plans.aims = aims } else { plans.later[pulls - 1].aims = aims }
  @record_plans(at.number, plans)
}

// A pull is only saved after the plan that it followed.
pub fn Logbook.record_pull(edit self, at: Bookmark, step: Step) {
  spec before = (old self).plans(at.number)
  spec index = at.steps.size
  spec is_as_before = index < before.later.size and before.later[index].pulled == step.pulled
  claim changes_only_plans_of(at.number, old self, self)

  // A different pull keeps the earlier releases, and leaves just one more, with no plan yet. Any
  // pull is different where a release is set aside.
  claim if (old self).has(at) and before.plan_after(index) == step.aims and not is_as_before {
    @has(at)
      and @plans(at.number).later.size == index + 1
      and @plans(at.number).step(index) == step
      and @plans(at.number).later[index].aims.is_empty()
      and @plans(at.number).aside.is_empty()
  } else {
    identical(self, old self)
  }

  var plans = @plans(at.number)
  pulls = at.steps.size
  if not @has(at) or plans.plan_after(pulls) != step.aims { return }
  if plans.later.get(pulls)?.pulled == step.pulled { return }
  plans.later.truncate(pulls)
  plans.later.push(Later { pulled: step.pulled })
  plans.aside.clear()
  @record_plans(at.number, plans)
}

// Brings back the releases that `was` had, so long as all that leads to them is as it was then.
pub fn Logbook.restore_releases(edit self, number: ShiftNumber, was: Plans) {
  spec before = (old self).plans(number)
  claim changes_only_plans_of(number, old self, self)

  // No plan or pull is lost.
  claim @plans(number).aims == before.aims
  claim every index, later in before.later { @plans(number).later.get(index) == later }
  claim if not before.aside.is_empty() { identical(self, old self) }

  plans = @plans(number)
  if plans.aims == was.aims and was.later.starts_with(plans.later) and plans.aside.is_empty() {
    @record_plans(number, Plans { ..plans, later: was.later, aside: was.aside })
  }
}

// Adds what a saved note says, and changes nothing else. Stars count in any order, but a note of
// plans or of the open shift replaces the one before, so the newest has to come last.
pub fn Logbook.take_in(edit self, note: Note) {
  claim every number: ShiftNumber {
    @stars(number)
      == if note is :earned(own, stars) and own == number {
        max(old @stars(number), stars)
      } else {
        old @stars(number)
      }
  }

  claim every number: ShiftNumber {
    @plans(number)
      == if note is :planned(own, plans) and own == number {
        plans
      } else {
        (old self).plans(number)
      }
  }

  match note {
    :opened(number) => @record_opening(number)
    :earned(number, stars) => @record_stars(number, stars)
    :planned(number, plans) => @record_plans(number, plans)
  }
}
