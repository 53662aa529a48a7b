// The controls for watching a run.
import icons { Icon }
import ../navigation
import ../picture/stock { WagonIcon }
import ../planning
import ../playback
import ../rules/meeting { is_gentle }
import ../rules/shift { hardest_push, push_speed }
import ../rules/units { speed_text }
import ../set_aside
import ./pull_desk { PullChoices }
import ./report_desk { ReportDesk }

pub view RunDesk() {
  <Transport/>
  if playback.is_at_rest and playback.report is some(report) {
    <ReportDesk report={report}/>
  } else {
    <Speedometers/>
  }
  if set_aside.notice is some(notice) {
    <p class="aside">
      {notice}
      if playback.may_pull and planning.lineup.release == planning.release_count {
        <b>" Any pull now drops what's set aside."</b>
      }
    </p>
  }
  if playback.may_pull and playback.run is some(run) {
    if playback.is_outdated {
      <p class="outdated">
        "This plan has been changed in another tab. Release it again to pull a siding."
      </p>
    } else {
      <PullChoices run={run}/>
    }
  }
  <YardLog/>
}

view Speedometers() {
  run = playback.run else return

  <ul class="speedometers">
    for wagon in run.frames[playback.tick].wagons[run.lineup.standing.size..] key wagon.number {
      <li class.gentle={is_gentle(wagon.speed)} class.waiting={wagon.stage == :waiting}>
        <WagonIcon kind={wagon.kind}/>
        <b>"{wagon.number} → {wagon.shove.siding.letter()}"</b>
        <span class="speed">{speed_text(wagon.speed)}</span>
        <span
          class="gauge"
          style.width="{min(100 * wagon.speed / push_speed(hardest_push), 100)}%"
        ></span>
      </li>
    }
  </ul>
}

view YardLog() {
  <div class="log" role="log" aria-label="Yard log">
    for index, incident in playback.story_so_far key index {
      <button
        class="plain line {incident.what.name}"
        data-tip="Watch it again"
        on.click={playback.replay(incident)}
      >
        {incident.sentence}
      </button>
    }
  </div>
}

view Transport() {
  <div class="transport">
    <button
      class="icon"
      aria-label={if playback.is_playing { "Pause" } else { "Play" }}
      on.click={playback.play_or_pause()}
      autofocus
    >
      <Icon name={if playback.is_playing { icons.pause } else { icons.play }}/>
    </button>
    <button
      class="icon"
      aria-label="Fast forward"
      data-tip="Fast forward"
      aria-pressed={playback.is_fast}
      on.click={playback.toggle_speed()}
    >
      <Icon name={icons.fast_forward}/>
    </button>
    <button
      class="icon"
      aria-label="Skip to the report"
      data-tip="Skip to the report"
      disabled={playback.is_at_rest}
      on.click={playback.skip_to_report()}
    >
      <Icon name={icons.skip_forward}/>
    </button>
    <input
      type="range"
      aria-label="Time"
      min="0"
      max={playback.end}
      value={playback.playhead.to_int_clamped(0, playback.end)}
      on.input={playback.seek(value)}
    />
    <button
      class.primary={playback.stars is some(0..=2) and not playback.has_more_booked}
      on.click={playback.return_to_plan()}
    >
      <Icon name={icons.pencil}/>"Change the plan"
    </button>
    if playback.stars is some(1..=3) {
      <button
        class.primary={playback.stars == 3}
        on.click={navigation.open_shift(planning.number + 1)}
      >
        "Next shift"<Icon name={icons.arrow_right}/>
      </button>
    }
  </div>
}
