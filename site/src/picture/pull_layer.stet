// The yard while a siding is being pulled.
import ../rules/lineup { Lineup }
import ./geometry { point_on }
import ./octopus { Octopus }
import ./plan_layer { Switches, WaitingEngines }
import ./poses { pull_levers, pull_poses }
import ./pull_motion { PullMotion }
import ./trains { PlacedWagon }

pub view PullLayer(pull: PullMotion, lineup: Lineup) {
  live levers = pull_levers(pull, lineup)

  <Switches lineup={lineup} levers={@levers}/>
  <WaitingEngines lineup={lineup}/>
  for pose in pull_poses(pull, lineup) { <PlacedWagon pose={pose}/> }
  <Octopus
    levers={@levers}
    mood={:content}
    watching={point_on(pull.wagons[0].track, pull.leading_meters())}
  />
}
