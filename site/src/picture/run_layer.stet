// The yard in motion.
import ../playback
import ../rules/run { Run }
import ../rules/units { in_meters }
import ./callouts { Callout }
import ./octopus { Mood, Octopus }
import ./poses { center_of_action, lever_poses, wagon_poses }
import ./rails { SwitchBlade }
import ./trains { Outlines, PlacedEngine, PlacedWagon }

live mood: Mood = if playback.news.any(incident => incident.what != :coupling) {
  :alarmed
} else {
  :content
}

pub view RunLayer(run: Run) {
  live levers = lever_poses(run, playback.playhead)

  for lever in @levers {
    side = run.frames[playback.tick].levers[Int(lever.switch)]
    <SwitchBlade switch={lever.switch} side={side} is_held={lever.is_held}/>
  }
  for order in run.shift.orders {
    <Outlines order={order}/>
    <PlacedEngine siding={order.siding} meters={in_meters(order.engine)}/>
  }
  for pose in wagon_poses(run, playback.playhead) { <PlacedWagon pose={pose}/> }
  <Octopus levers={@levers} mood={@mood} watching={center_of_action(run, playback.playhead)}/>
  for incident in playback.news key (incident.tick, incident.sentence) {
    <Callout incident={incident}/>
  }
}
