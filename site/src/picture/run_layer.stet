// The yard in motion.
import ../playback
import ../rules/report { Stars, Train }
import ../rules/run { Run }
import ./callouts { Callout }
import ./octopus { Mood, Octopus }
import ./poses { center_of_action, engine_meters, has_gone, lever_poses, wagon_poses }
import ./rails { SwitchBlade }
import ./trains { Outlines, PlacedBufferStop, PlacedEngine, PlacedWagon }

live mood = mood_for(
  playback.news.any(incident => incident.what != :coupling),
  if playback.has_more_booked { none } else { playback.stars },
)

table mood_for(has_bad_news: Bool, stars: Stars?) -> Mood {
  true | _       => :alarmed
  _    | some(0) => :glum
  _    | some(3) => :delighted
  _    | _       => :content
}

pub view RunLayer(run: Run, trains: [Train]) {
  live levers = lever_poses(run, trains, playback.playhead)

  for lever in @levers {
    side = run.frames[playback.tick].levers[Int(lever.switch)]
    <SwitchBlade switch={lever.switch} side={side} is_held={lever.is_held}/>
  }
  for train in trains key train.order.siding {
    if not (playback.is_at_rest and train.departs()) {
      <g opacity="0.55"><Outlines order={train.order}/></g>
    }
    if has_gone(run, train, playback.playhead) { <PlacedBufferStop siding={train.order.siding}/> }
    <PlacedEngine
      siding={train.order.siding}
      meters={engine_meters(run, train, playback.playhead)}
    />
  }
  for pose in wagon_poses(run, trains, playback.playhead) { <PlacedWagon pose={pose}/> }
  <Octopus levers={@levers} mood={@mood} watching={center_of_action(run, playback.playhead)}/>
  for index, incident in playback.news key (incident.tick, incident.sentence) {
    // Two callouts on one track would overlap, so the earlier gives way.
    if playback.news[index + 1..].any(later => later.track == incident.track) { continue }
    <Callout incident={incident}/>
  }
}
