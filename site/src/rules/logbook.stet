// What the browser keeps between visits: each shift's latest plans and pulls, and its best stars.
import json { Json }
import ./aim { Aim, blank_aims }
import ./kept { Kept, Outcome, Sequel, outcomes_of }
import ./lineup { Lineup }
import ./note { Note, Plans }
import ./numbering { ShiftNumber, day_number, hand_made, is_night, number_of_day }
import ./report { Stars }
import ./shift { Shift }
import ./tracks { Siding }

// A later release has the siding that was pulled to make its string, and the plan for that string.
pub data Later is Json { pulled: Siding, aims: List<Aim> = [] }

// `aims` is the plan for the first release. `later` has the releases that can be opened, and
// `aside` those after them that a change of push has set aside.
pub data Entry is Json {
  stars: Stars = 0,
  aims: List<Aim> = [],
  later: List<Later> = [],
  aside: List<Kept> = [],
}

// A plan that was released, and the pull that came after it.
pub data Step { aims: List<Aim>, pulled: Siding }

// A release is known by the steps that lead to it, since another tab may have put a different one
// in its place.
pub data Bookmark { number: ShiftNumber, steps: List<Step> = [] }

fn Entry.plan_after(self, pulls: Size) -> List<Aim> {
  if pulls == 0 { @aims } else { @later[pulls - 1].aims }
}

fn Entry.step(self, index: Size) -> Step {
  Step { aims: @plan_after(index), pulled: @later[index].pulled }
}

pub fn Entry.sequel(self, pulls: Size) -> Sequel {
  Sequel { later: @later[pulls..], aside: @aside }
}

pub fn Entry.plans(self) -> Plans { Plans { aims: @aims, later: @later, aside: @aside } }

// What the pull for the first release that's set aside would do as things are.
pub fn Entry.misfit(self, shift: Shift) -> Outcome? {
  first = try @aside.first()
  outcomes_of(Lineup(shift), @aims, @later + [first.release]).get(@later.size)
}

pub fn Entry.steps(self) -> List<Step> { List.filled_by(@later.size, index => @step(index)) }

// `entries` and `last_opened` go by day number, as they did before there were nights. `last_night`
// is set while the last shift to be opened is a night.
pub data Logbook is Json {
  last_opened: ShiftNumber = 1,
  entries: Map<ShiftNumber, Entry> = Map(),
  last_night: ShiftNumber? = none,
  nights: Map<ShiftNumber, Entry> = Map(),
}

pub fn Logbook.entry(self, number: ShiftNumber) -> Entry {
  // What was saved for the eight day shifts and for overtime is still theirs.
  claim if number <= 8 { result == (@entries.get(number) else Entry {}) }
  claim if number > 12 { result == (@entries.get(number - 4) else Entry {}) }

  if is_night(number) { return @nights.get(number) else Entry {} }
  @entries.get(day_number(number)) else Entry {}
}

fn Logbook.set_entry(edit self, number: ShiftNumber, take entry: Entry) {
  claim @entry(number) == entry
  claim every other: ShiftNumber { other == number or @entry(other) == (old self).entry(other) }

  if is_night(number) { @nights[number] = entry } else { @entries[day_number(number)] = entry }
}

pub fn Logbook.open_shift(self) -> ShiftNumber { @last_night else number_of_day(@last_opened) }

pub fn Logbook.record_opening(edit self, number: ShiftNumber) {
  claim @open_shift() == number
  claim every other: ShiftNumber { @entry(other) == (old self).entry(other) }

  if is_night(number) {
    @last_night = number
  } else {
    @last_night = none
    @last_opened = day_number(number)
  }
}

pub fn Logbook.stars(self, number: ShiftNumber) -> Stars { @entry(number).stars }

pub fn Logbook.has(self, at: Bookmark) -> Bool {
  spec saved = @entry(at.number)
  claim result == every index, step in at.steps {
    index < saved.later.size
      and step.pulled == saved.later[index].pulled
      and step.aims == if index == 0 { saved.aims } else { saved.later[index - 1].aims }
  }

  entry = @entry(at.number)
  if at.steps.size > entry.later.size { return false }
  for index, step in at.steps {
    if entry.step(index) != step { return false }
  }

  true
}

pub fn Logbook.aims(self, at: Bookmark, shift: Shift) -> List<Aim> {
  // Whatever was saved, there's one aim for each wagon.
  claim result.size == shift.arrivals.size

  if @has(at) {
    aims = @entry(at.number).plan_after(at.steps.size)
    if aims.size == shift.arrivals.size { return aims }
  }

  blank_aims(shift)
}

// The hand-made shifts and the first of overtime, then any others that have been tried, and the one
// after each that's been passed.
pub fn Logbook.shifts_on_offer(self) -> List<ShiftNumber> {
  var numbers = Set<ShiftNumber>()
  for number in 1..=hand_made.size + 1 { numbers.add(number) }
  for day, entry in @entries {
    number = number_of_day(day)
    numbers.add(number)
    if entry.stars > 0 { numbers.add(number + 1) }
  }

  numbers.keys().sorted()
}

pub spec fn keeps_plans(before: Logbook, after: Logbook) -> Bool {
  every number: ShiftNumber {
    after.entry(number) == Entry { ..before.entry(number), stars: after.stars(number) }
  }
}

pub fn Logbook.record_stars(edit self, number: ShiftNumber, stars: Stars) {
  // A star that's been earned is never lost.
  claim @stars(number) == max(old @stars(number), stars)
  claim every other: ShiftNumber { other == number or @stars(other) == old @stars(other) }
  claim keeps_plans(old self, self)

  @set_entry(number, Entry { ..@entry(number), stars: max(@stars(number), stars) })
}

// No star has changed, and nor has any other shift.
spec fn changes_only_plans_of(number: ShiftNumber, before: Logbook, after: Logbook) -> Bool {
  after.stars(number) == before.stars(number)
    and every other: ShiftNumber { other == number or after.entry(other) == before.entry(other) }
}

// `lineup` is the yard that the bookmark leads to.
pub fn Logbook.record_aim(edit self, at: Bookmark, lineup: Lineup, place: Size, aim: Aim) {
  require place < lineup.shift.arrivals.size
  spec before = (old self).aims(at, lineup.shift)
  spec is_changed = (old self).has(at) and before[place] != aim
  claim changes_only_plans_of(at.number, old self, self)

  // This wagon gets the aim, and no other does. That keeps the earlier releases.
  claim if is_changed {
    @has(at) and every other, was in before {
      @aims(at, lineup.shift)[other] == if other == place { aim } else { was }
    }
  } else {
    identical(self, old self)
  }

  // Another siding drops the later releases, even those that are set aside.
  claim if is_changed and before[place].siding != aim.siding {
    @entry(at.number).later.size == at.steps.size and @entry(at.number).aside.is_empty()
  }

  // Another push keeps every plan and pull after it, and sets aside just those that no longer fit.
  claim if is_changed and before[place].siding == aim.siding {
    @entry(at.number)
      .sequel(at.steps.size)
      .is_refit_of(
        (old self).entry(at.number).sequel(at.steps.size),
        lineup,
        before,
        @aims(at, lineup.shift),
      )
  }

  previous = @aims(at, lineup.shift)
  if not @has(at) or previous[place] == aim { return }
  var aims = copy previous
  aims[place] = aim

  var entry = @entry(at.number)
  pulls = at.steps.size
  sequel = if previous[place].siding == aim.siding {
    entry.sequel(pulls).refitted(lineup, previous, aims)
  } else {
    Sequel {}
  }

  entry.later = entry.later[..pulls] + sequel.later
  entry.aside = sequel.aside
  if pulls == 0 { entry.aims = aims } else { entry.later[pulls - 1].aims = aims }
  @set_entry(at.number, entry)
}

// A pull is only saved after the plan that it followed.
pub fn Logbook.record_pull(edit self, at: Bookmark, step: Step) {
  spec before = (old self).entry(at.number)
  spec index = at.steps.size
  spec is_as_before = index < before.later.size and before.later[index].pulled == step.pulled
  claim changes_only_plans_of(at.number, old self, self)

  // A different pull keeps the earlier releases, and leaves just one more, with no plan yet. Any
  // pull is different where a release is set aside.
  claim if (old self).has(at) and before.plan_after(index) == step.aims and not is_as_before {
    @has(at)
      and @entry(at.number).later.size == index + 1
      and @entry(at.number).step(index) == step
      and @entry(at.number).later[index].aims.is_empty()
      and @entry(at.number).aside.is_empty()
  } else {
    identical(self, old self)
  }

  var entry = @entry(at.number)
  pulls = at.steps.size
  if not @has(at) or entry.plan_after(pulls) != step.aims { return }
  if entry.later.get(pulls)?.pulled == step.pulled { return }
  entry.later.truncate(pulls)
  entry.later.push(Later { pulled: step.pulled })
  entry.aside.clear()
  @set_entry(at.number, entry)
}

// Brings back the releases that `was` had, so long as all that leads to them is as it was then.
pub fn Logbook.restore_releases(edit self, number: ShiftNumber, was: Entry) {
  spec before = (old self).entry(number)
  claim changes_only_plans_of(number, old self, self)

  // No plan or pull is lost.
  claim @entry(number).aims == before.aims
  claim every index, later in before.later { @entry(number).later.get(index) == later }
  claim if not before.aside.is_empty() { identical(self, old self) }

  entry = @entry(number)
  if entry.aims == was.aims and was.later.starts_with(entry.later) and entry.aside.is_empty() {
    @set_entry(number, Entry { ..entry, later: was.later, aside: was.aside })
  }
}

// Adds what a saved note says. It changes nothing else, so the order of the notes doesn't matter.
pub fn Logbook.take_in(edit self, note: Note) {
  claim every number: ShiftNumber {
    @stars(number)
      == if note is :earned(own, stars) and own == number {
        max(old @stars(number), stars)
      } else {
        old @stars(number)
      }
  }

  claim every number: ShiftNumber {
    @entry(number).plans()
      == if note is :planned(own, plans) and own == number {
        plans
      } else {
        (old self).entry(number).plans()
      }
  }

  match note {
    :opened(number) => @record_opening(number)
    :earned(number, stars) => @record_stars(number, stars)
    :planned(number, plans) => @set_entry(number, Entry {
      stars: @stars(number),
      aims: plans.aims,
      later: plans.later,
      aside: plans.aside,
    })
  }
}
