// The whole picture.
import ../planning
import ../playback
import ../pointing
import ../rules/numbering { is_night }
import ../rules/tracks { Siding }
import ./geometry { height, width }
import ./plan_layer { PlanLayer }
import ./pull_layer { PullLayer }
import ./rails { Rails, SidingSign }
import ./run_layer { RunLayer }
import ./scenery { Gusts, Scenery }
import ./trains { PlacedBufferStop }

pub view Scene() {
  <svg
    id="yard"
    class.aimable={playback.is_planning}
    viewBox="0 0 {width} {height}"
    role="img"
    aria-label="The yard"
    on.pointerdown={pointing.press(event)}
    on.pointermove={pointing.move(event)}
    on.pointerup={pointing.lift(event)}
    on.pointercancel={pointing.cancel(event)}
  >
    <Scenery wind={planning.shift.wind} is_night={is_night(planning.number)}/>
    <Rails/>
    <Gusts wind={planning.shift.wind}/>
    for siding in Siding.all {
      if planning.shift.order_on(siding) is none { <PlacedBufferStop siding={siding}/> }
    }
    match playback.showing {
      :plan => <PlanLayer/>
      :run => if playback.run is some(run) and playback.report is some(report) {
        <RunLayer run={run} trains={report.trains}/>
      }
      :pull(motion) => <PullLayer pull={motion} lineup={planning.lineup}/>
    }
    for siding in Siding.all {
      <SidingSign
        siding={siding}
        is_chosen={playback.is_planning and planning.aim.siding == siding}
      />
    }
  </svg>
}
