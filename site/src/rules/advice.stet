// Which one thing the octopus speaks of after a run. remarks.stet puts it into words.
import ./bump { Bump }
import ./holdup { Holdup, helpful_pull, holdup_of }
import ./pull { offers_pull }
import ./report { Report, Train }
import ./run { Run, Stray }
import ./shift { ReleaseNumber }
import ./tracks { Siding, Switch }
import ./verdict { verdict_on }
import ./wagon { WagonNumber }

pub type Advice =
  | perfect
  | train_waits(Fault, WayOn)
  | over_booking(taken: ReleaseNumber, booked: ReleaseNumber)
  | star_lost(Fault)

// `holds` has the sidings whose trains the wagon keeps from leaving.
pub type Fault =
  | too_close(follower: WagonNumber, leader: WagonNumber)
  | switch_held(follower: WagonNumber, standing: WagonNumber, switch: Switch)
  | short(wagon: WagonNumber, holds: List<Siding>, cure: Cure)
  | coupled_on(wagon: WagonNumber, holds: List<Siding>)
  | unwanted(wagon: WagonNumber, engine: Siding)
  | missing(engine: Siding)
  | too_fast(driver: WagonNumber, when: BumpTime)
  | gap(engine: Siding, release: ReleaseNumber)

pub type Cure = push_harder | push_harder_in(release: Int) | nudge

// `pushed_again_in` is the wagon's last push, if that's between the bump's release and this one.
pub type BumpTime = just_now | earlier(release: ReleaseNumber, pushed_again_in: Int?)

pub type WayOn = booked_pull(Siding) | extra_pull(Siding) | no_helpful_pull | no_release_left

// What costs the most stars comes first. A train that waits costs all three, and going over the
// booking costs two, however clean the runs were. A bump or a gap costs one.
pub fn advice_on(run: Run, report: Report) -> Advice {
  if report.stars() == 3 { return :perfect }
  if first_to_free(run, report) is some(train) {
    return :train_waits(fault_holding(train, run, report), way_on(train, run, report))
  }

  if report.release > report.booked { return :over_booking(report.release, report.booked) }

  // What shows in the yard now comes before what only the report remembers.
  :star_lost(fault_in_this_run(run, report) else earlier_fault(run, report))
}

// Of trains that are held up alike, one that a pull would help comes first.
fn first_to_free(run: Run, report: Report) -> Train? {
  report.waiting()
    .sorted_by(train => (turn_of(holdup_of(train, run)), helpful_pull(train, run, report) is none))
    .first()
}

// A stray comes first, since it's often the cause of the other trouble.
table turn_of(holdup: Holdup) -> Int {
  :astray(_)     => 1
  :short(_)      => 2
  :coupled_on(_) => 3
  :unwanted(_)   => 4
  :missing       => 5
}

fn fault_holding(train: Train, run: Run, report: Report) -> Fault {
  match holdup_of(train, run) {
    :astray(stray) => stray_fault(stray, run)
    :short(wagon) => {
      cure: Cure = if run.lineup.string.has(wagon) { :push_harder } else { :nudge }
      :short(wagon, held_by(wagon, run, report), cure)
    }
    :coupled_on(wagon) => :coupled_on(wagon, held_by(wagon, run, report))
    :unwanted(wagon) => :unwanted(wagon, train.order.siding)
    :missing => :missing(train.order.siding)
  }
}

fn held_by(wagon: WagonNumber, run: Run, report: Report) -> List<Siding> {
  report.waiting()
    .filter(train => train.straggler == wagon or holdup_of(train, run) == :short(wagon))
    .map(train => train.order.siding)
}

fn way_on(train: Train, run: Run, report: Report) -> WayOn {
  if not offers_pull(run) { return :no_release_left }
  siding = helpful_pull(train, run, report) else return :no_helpful_pull
  if report.has_more_booked() { :booked_pull(siding) } else { :extra_pull(siding) }
}

// A stray comes first here too. Then the wagons come in the order that they went over the hill,
// since mending one changes what those behind it meet.
fn fault_in_this_run(run: Run, report: Report) -> Fault? {
  if run.strays.first() is some(stray) { return stray_fault(stray, run) }
  for place in 0..run.wagons_at_rest().size {
    if wagon_fault(place, run, report) is some(fault) { return fault }
  }

  none
}

fn wagon_fault(place: Size, run: Run, report: Report) -> Fault? {
  wagon = run.wagons_at_rest()[place]
  match verdict_on(place, run, report) {
    :bumped(bump) => bump_fault(bump, run)
    :short(_) | :stranded => match run.lineup.last_pushed_in(wagon.number) {
      some(release) => :short(wagon.number, [], :push_harder_in(release))
      none => :short(wagon.number, [], :push_harder)
    }
    :unwanted => :unwanted(wagon.number, wagon.shove.siding)
    :astray(_) | :struck(_) | :coupled | :spare => none
  }
}

// This run was clean, so the star went to an earlier bump, or else to a gap in an earlier train.
fn earlier_fault(run: Run, report: Report) -> Fault {
  if report.bumps.first() is some(bump) { return bump_fault(bump, run) }
  gappy = report.all_trains().first_where(train => not train.gaps.is_empty())
    else panic("only a gap is left to have cost the star")
  :gap(gappy.order.siding, gappy.release)
}

fn stray_fault(stray: Stray, run: Run) -> Fault {
  wagons = run.wagons_at_rest()
  (follower, leader) = (wagons[stray.place].number, wagons[stray.blocker].number)
  if run.lineup.string.has(leader) { return :too_close(follower, leader) }
  :switch_held(follower, leader, stray.switch)
}

fn bump_fault(bump: Bump, run: Run) -> Fault {
  if bump.release == run.lineup.release { return :too_fast(bump.driver, :just_now) }
  last = run.lineup.last_pushed_in(bump.driver)
  :too_fast(bump.driver, :earlier(bump.release, if last == bump.release { none } else { last }))
}
