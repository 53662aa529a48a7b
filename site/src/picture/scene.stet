// The whole picture.
import ../planning
import ../pointing
import ../rules/tracks { Siding }
import ./geometry { height, width }
import ./plan_layer { PlanLayer }
import ./rails { Rails, SidingSign }
import ./scenery { Gusts, Scenery }
import ./trains { PlacedBufferStop }

pub view Scene() {
  <svg
    id="yard"
    viewBox="0 0 {width} {height}"
    role="img"
    aria-label="The yard"
    on.pointerdown={pointing.press(event)}
    on.pointermove={pointing.move(event)}
    on.pointerup={pointing.lift(event)}
    on.pointercancel={pointing.cancel(event)}
  >
    <Scenery wind={planning.shift.wind}/>
    <Rails/>
    <Gusts wind={planning.shift.wind}/>
    for siding in Siding.all {
      if planning.shift.order_on(siding) is none { <PlacedBufferStop siding={siding}/> }
    }
    <PlanLayer/>
    for siding in Siding.all {
      <SidingSign siding={siding} is_chosen={planning.aim.siding == siding}/>
    }
  </svg>
}
