// What the octopus has to say: the shift's brief at first, and advice once it has seen a run.
import ./planning
import ./playback
import ./rules/report { Report }
import ./rules/run { Run }
import ./rules/verdict { Verdict, verdict_on }

pub live remark: Text = if not playback.is_showing {
  planning.duty.brief
} else if playback.is_at_rest and playback.run is some(run) and playback.report is some(report) {
  advice_on(run, report)
} else {
  "They're away! A switch turns red while a wagon holds it."
}

// A stray comes first, since it's often the cause of the other trouble.
fn advice_on(run: Run, report: Report) -> Text {
  if report.stars() == 3 {
    return "Every train away without a scratch. I'd applaud, but my arms are full."
  }

  if run.strays.first() is some(stray) {
    (follower, leader) = (stray.wagon + 1, stray.blocker + 1)
    return "Wagon {follower} was too close behind {leader}. Push {leader} harder, push {follower} softer, or part their ways sooner."
  }

  for place in 0..run.lineup.shift.arrivals.size {
    if advice_for(place + 1, verdict_on(place, run, report)) is some(advice) { return advice }
  }

  "An engine is still waiting for a wagon that you sent somewhere else."
}

fn advice_for(wagon: Int, verdict: Verdict) -> Text? {
  match verdict {
    :bumped(_) => "Ouch. Wagon {wagon} came in too fast. Push it softer, and see that nothing shoves it from behind."
    :short(_) | :stranded => "Wagon {wagon} stopped short. Give it more of a push."
    :unwanted => "Wagon {wagon} isn't what that engine wants next. Have another look at the orders."
    :astray(_) | :struck(_) | :coupled | :spare => none
  }
}
