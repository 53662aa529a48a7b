// The yard in motion.
import ../playback
import ../rules/report { Stars }
import ../rules/run { Run }
import ../rules/units { in_meters }
import ./callouts { Callout }
import ./octopus { Mood, Octopus }
import ./poses { center_of_action, lever_poses, wagon_poses }
import ./rails { SwitchBlade }
import ./trains { Outlines, PlacedEngine, PlacedWagon }

live mood = mood_for(
  playback.news.any(incident => incident.what != :coupling),
  if playback.is_at_rest { playback.report?.stars() } else { none },
)

table mood_for(has_bad_news: Bool, stars: Stars?) -> Mood {
  true | _       => :alarmed
  _    | some(0) => :glum
  _    | some(3) => :delighted
  _    | _       => :content
}

pub view RunLayer(run: Run) {
  live levers = lever_poses(run, playback.playhead)

  for lever in @levers {
    side = run.frames[playback.tick].levers[Int(lever.switch)]
    <SwitchBlade switch={lever.switch} side={side} is_held={lever.is_held}/>
  }
  for order in run.shift.orders {
    <Outlines order={order}/>
    <PlacedEngine siding={order.siding} meters={in_meters(order.engine)}/>
  }
  for pose in wagon_poses(run, playback.playhead) { <PlacedWagon pose={pose}/> }
  <Octopus levers={@levers} mood={@mood} watching={center_of_action(run, playback.playhead)}/>
  for incident in playback.news key (incident.tick, incident.sentence) {
    <Callout incident={incident}/>
  }
}
