// The yard in motion.
import ../playback
import ../rules/run { Run }
import ../rules/units { in_meters }
import ./octopus { Octopus }
import ./poses { center_of_action, lever_poses, wagon_poses }
import ./rails { SwitchBlade }
import ./trains { Outlines, PlacedEngine, PlacedWagon }

pub view RunLayer(run: Run) {
  live levers = lever_poses(run, playback.playhead)

  for lever in @levers {
    side = run.frames[playback.tick].levers[Int(lever.switch)]
    <SwitchBlade switch={lever.switch} side={side} is_held={lever.is_held}/>
  }
  for order in run.shift.orders {
    <Outlines order={order}/>
    <PlacedEngine siding={order.siding} meters={in_meters(order.engine)}/>
  }
  for pose in wagon_poses(run, playback.playhead) { <PlacedWagon pose={pose}/> }
  <Octopus levers={@levers} mood={:content} watching={center_of_action(run, playback.playhead)}/>
}
