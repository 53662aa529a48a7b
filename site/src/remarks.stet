// What the octopus has to say: the shift's brief at first, and advice once it has seen a run.
import ./planning
import ./playback
import ./rules/bump { Bump }
import ./rules/holdup { Holdup, helpful_pull, holdup_of }
import ./rules/pull { offers_pull }
import ./rules/report { Report, Train }
import ./rules/run { Run, Stray }
import ./rules/tracks { Siding }
import ./rules/verdict { verdict_on }
import ./rules/wagon { WagonNumber }
import ./set_aside

pub const after_a_pull = "Back over the hill, with the furthest first. Aim this string afresh, and mind any wagons that are still standing."

pub live remark: Text = match playback.showing {
  :plan | :pull(_) => @before_a_run
  :run => @on_a_run
}

// steady.stet keeps room for each of these, so add any new one there too.
live before_a_run: Text = set_aside.notice
  else if planning.lineup.release == 1 { planning.duty.brief } else { after_a_pull }

live on_a_run: Text = if playback.is_at_rest
    and playback.run is some(run)
    and playback.report is some(report) {
  advice_on(run, report)
} else {
  "They're away! A switch turns red while a wagon holds it."
}

fn advice_on(run: Run, report: Report) -> Text {
  if report.stars() == 3 {
    return "Every train away without a scratch. I'd applaud, but my arms are full."
  }

  waiting = report.waiting()
    .sorted_by(train => (turn_of(holdup_of(train, run)), helpful_pull(train, run, report) is none))
  if waiting.first() is some(train) {
    return holdup_text(train, run, report) + way_on(train, run, report)
  }

  if report.release > report.booked {
    return "Every train is away, but that took {report.release} releases. Do it in {report.booked} for more than one star."
  }

  if run.strays.first() is some(stray) { return stray_advice(stray, run) }
  for place in 0..run.wagons_at_rest().size {
    if advice_for(place, run, report) is some(advice) { return advice }
  }

  if report.bumps.first() is some(bump) { return earlier_bump_advice(bump, run) }

  gappy = report.all_trains().first_where(train => not train.gaps.is_empty())
    else panic("only a gap is left to have cost the star")
  "Train {gappy.order.siding.letter()} left with a gap after release {gappy.release}. Go back, and close it up."
}

// A stray comes first, since it's often the cause of the other trouble.
table turn_of(holdup: Holdup) -> Int {
  :astray(_)     => 1
  :short(_)      => 2
  :coupled_on(_) => 3
  :unwanted(_)   => 4
  :missing       => 5
}

fn holdup_text(train: Train, run: Run, report: Report) -> Text {
  match holdup_of(train, run) {
    :astray(stray) => stray_advice(stray, run)
    :short(wagon) => {
      cure = if run.lineup.string.has(wagon) {
        "Give it more of a push."
      } else {
        "Nudge it on with another wagon."
      }

      "Wagon {wagon} stopped short, and keeps {held_by(wagon, run, report)} from leaving. {cure}"
    }
    :coupled_on(wagon) => "Wagon {wagon} is coupled on from outside the siding, and keeps {held_by(wagon, run, report)} from leaving."
    :unwanted(wagon) => unwanted_advice(wagon, train.order.siding)
    :missing =>
      "Engine {train.order.siding.letter()} is still waiting for a wagon that's somewhere else."
  }
}

fn held_by(wagon: WagonNumber, run: Run, report: Report) -> Text {
  report.waiting()
    .filter(train => train.straggler == wagon or holdup_of(train, run) == :short(wagon))
    .map(train => train.order.siding.letter())
    .join(" and ")
}

fn way_on(train: Train, run: Run, report: Report) -> Text {
  if not offers_pull(run) {
    return " That was the last release, so a plan has to change."
  }

  siding = helpful_pull(train, run, report) else return ""
  if report.has_more_booked() { return " Pull {siding.letter()} back, and hump it again." }
  " Pulling {siding.letter()} may help, for one star at most."
}

fn stray_advice(stray: Stray, run: Run) -> Text {
  wagons = run.wagons_at_rest()
  (follower, leader) = (wagons[stray.place].number, wagons[stray.blocker].number)
  if not run.lineup.string.has(leader) {
    return "Wagon {follower} went astray, since wagon {leader} from an earlier release was holding switch {stray.switch.number()}."
  }

  "Wagon {follower} was too close behind {leader}. Push {leader} harder, push {follower} softer, or part their ways sooner."
}

fn unwanted_advice(wagon: Int, engine: Siding) -> Text {
  "Wagon {wagon} isn't what engine {engine.letter()} wants next. Have another look at the orders."
}

fn earlier_bump_advice(bump: Bump, run: Run) -> Text {
  advice =
    "Wagon {bump.driver} came in too fast in release {bump.release}. Go back, and push it softer"
  if run.lineup.last_pushed_in(bump.driver) is some(last) and last != bump.release {
    return "{advice} there, and not in release {last}, where it was last pushed."
  }

  "{advice}."
}

fn advice_for(place: Size, run: Run, report: Report) -> Text? {
  wagon = run.wagons_at_rest()[place]
  match verdict_on(place, run, report) {
    :bumped(_) => {
      bump = report.bumps.first_where(
        other => other.release == report.release and other.wagon == wagon.number
      ) else panic("the verdict is from this bump")
      "Ouch. Wagon {bump.driver} came in too fast. Push it softer, and see that nothing shoves it from behind."
    }
    :short(_) | :stranded => match run.lineup.last_pushed_in(wagon.number) {
      some(release) => "Wagon {wagon.number} stopped short. Go back to release {release}, and give it more of a push."
      none => "Wagon {wagon.number} stopped short. Give it more of a push."
    }
    :unwanted => unwanted_advice(wagon.number, wagon.shove.siding)
    :astray(_) | :struck(_) | :coupled | :spare => none
  }
}
