// The yard while a siding is being pulled.
import ../rules/lineup { Lineup }
import ./geometry { point_on }
import ./haul { Haul }
import ./octopus { Octopus }
import ./plan_layer { Switches, WaitingEngines }
import ./poses { haul_levers, haul_poses }
import ./trains { PlacedWagon }

pub view HaulLayer(haul: Haul, lineup: Lineup) {
  live levers = haul_levers(haul, lineup)

  <Switches lineup={lineup} levers={@levers}/>
  <WaitingEngines lineup={lineup}/>
  for pose in haul_poses(haul, lineup) { <PlacedWagon pose={pose}/> }
  <Octopus
    levers={@levers}
    mood={:content}
    watching={point_on(haul.wagons[0].track, haul.leading_meters())}
  />
}
