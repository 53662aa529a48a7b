// What the octopus has to say: the shift's brief at first, and advice once it has seen a run.
// rules/advice.stet chooses that advice, and this words it.
import ./planning
import ./playback
import ./rules/advice { Advice, BumpTime, Cure, Fault, WayOn, advice_on }
import ./rules/tracks { Siding }
import ./set_aside

pub const after_a_pull = "Back over the hill, with the furthest first. Aim this string afresh, and mind any wagons that are still standing."

pub live remark: Text = match playback.showing {
  :plan | :pull(_) => @before_a_run
  :run => @on_a_run
}

// steady.stet keeps room for each of these, so add any new one there too.
live before_a_run: Text = set_aside.notice
  else if planning.lineup.release == 1 { planning.duty.brief } else { after_a_pull }

live on_a_run: Text = if playback.is_at_rest
    and playback.run is some(run)
    and playback.report is some(report) {
  advice_text(advice_on(run, report))
} else {
  "They're away! A switch turns red while a wagon holds it."
}

fn advice_text(advice: Advice) -> Text {
  match advice {
    :perfect => "Every train away without a scratch. I'd applaud, but my arms are full."
    :train_waits(fault, way_on) => fault_text(fault) + way_on_text(way_on)
    :over_booking(taken, booked) => "Every train is away, but that took {taken} releases. Do it in {booked} for more than one star."
    :star_lost(fault) => fault_text(fault)
  }
}

fn fault_text(fault: Fault) -> Text {
  match fault {
    :too_close(follower, leader) => "Wagon {follower} was too close behind {leader}. Push {leader} harder, push {follower} softer, or part their ways sooner."
    :switch_held(follower, standing, switch) => "Wagon {follower} went astray, since wagon {standing} from an earlier release was holding switch {switch.number()}."
    :short(wagon, holds, cure) => "Wagon {wagon} stopped short{holding(holds)}. {cure_text(cure)}"
    :coupled_on(wagon, holds) =>
      "Wagon {wagon} is coupled on from outside the siding{holding(holds)}."
    :unwanted(wagon, engine) => "Wagon {wagon} isn't what engine {engine.letter()} wants next. Have another look at the orders."
    :missing(engine) =>
      "Engine {engine.letter()} is still waiting for a wagon that's somewhere else."
    :too_fast(driver, when) => too_fast_text(driver, when)
    :gap(engine, release) =>
      "Train {engine.letter()} left with a gap after release {release}. Go back, and close it up."
  }
}

fn holding(sidings: [Siding]) -> Text {
  if sidings.is_empty() { return "" }
  ", and keeps {sidings.map(siding => siding.letter()).join(" and ")} from leaving"
}

fn cure_text(cure: Cure) -> Text {
  match cure {
    :push_harder => "Give it more of a push."
    :push_harder_in(release) => "Go back to release {release}, and give it more of a push."
    :nudge => "Nudge it on with another wagon."
  }
}

fn too_fast_text(driver: Int, when: BumpTime) -> Text {
  blame = "Wagon {driver} came in too fast"
  match when {
    :just_now => "Ouch. {blame}. Push it softer, and see that nothing shoves it from behind."
    :earlier(release, pushed_again_in) => {
      which =
        pushed_again_in.map(last => " there, and not in release {last}, where it was last pushed")
      "{blame} in release {release}. Go back, and push it softer{which else ""}."
    }
  }
}

// This follows the fault's own sentences.
fn way_on_text(way_on: WayOn) -> Text {
  match way_on {
    :booked_pull(siding) => " Pull {siding.letter()} back, and hump it again."
    :extra_pull(siding) => " Pulling {siding.letter()} may help, for one star at most."
    :no_helpful_pull => ""
    :no_release_left => " That was the last release, so a plan has to change."
  }
}
