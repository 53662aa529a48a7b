// The yard while a siding is being pulled.
import ../rules/lineup { Lineup }
import ./geometry { point_on }
import ./haul { Haul }
import ./octopus { Octopus }
import ./plan_layer { StandingSwitches, WaitingEngines }
import ./poses { haul_poses, standing_levers }
import ./trains { PlacedWagon }

pub view HaulLayer(haul: Haul, lineup: Lineup) {
  <StandingSwitches lineup={lineup}/>
  <WaitingEngines lineup={lineup}/>
  for pose in haul_poses(haul, lineup) { <PlacedWagon pose={pose}/> }
  <Octopus
    levers={standing_levers(lineup)}
    mood={:content}
    watching={point_on(haul.wagons[0].track, haul.leading_meters())}
  />
}
