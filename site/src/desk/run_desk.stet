// The controls for watching a run.
import icons { Icon }
import ../planning
import ../playback
import ./report_desk { ReportDesk }

pub view RunDesk() {
  <Transport/>
  if playback.is_at_rest and playback.report is some(report) { <ReportDesk report={report}/> }
  <YardLog/>
}

view YardLog() {
  <div class="log" role="log" aria-label="Yard log">
    if playback.story_so_far.is_empty() and not playback.is_at_rest {
      <p class="quiet">"Over the hill they go…"</p>
    }
    for index, incident in playback.story_so_far key index {
      <p class="line {incident.what.name}">{incident.sentence}</p>
    }
  </div>
}

view Transport() {
  <div class="transport">
    <button
      class="icon"
      aria-label={if playback.is_playing { "Pause" } else { "Play" }}
      on.click={playback.play_or_pause()}
      autofocus
    >
      <Icon name={if playback.is_playing { icons.pause } else { icons.play }}/>
    </button>
    <button
      class="icon"
      aria-label="Fast forward"
      data-tip="Fast forward"
      aria-pressed={playback.is_fast}
      on.click={playback.toggle_speed()}
    >
      <Icon name={icons.fast_forward}/>
    </button>
    <button
      class="icon"
      aria-label="Skip to the report"
      data-tip="Skip to the report"
      disabled={playback.is_at_rest}
      on.click={playback.skip_to_report()}
    >
      <Icon name={icons.skip_forward}/>
    </button>
    <input
      type="range"
      aria-label="Time"
      min="0"
      max={playback.end}
      value={playback.playhead.to_int_clamped(0, playback.end)}
      on.input={playback.seek(value)}
    />
    <button class.primary={playback.stars is some(0..=2)} on.click={playback.return_to_plan()}>
      <Icon name={icons.pencil}/>"Change the plan"
    </button>
    if playback.stars is some(1..=3) {
      <button
        class.primary={playback.stars == 3}
        on.click={playback.open_shift(planning.number + 1)}
      >
        "Next shift"<Icon name={icons.arrow_right}/>
      </button>
    }
  </div>
}
