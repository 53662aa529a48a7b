// The yard as it stands while the player plans.
import ../planning
import ../rules/forecast { Forecast }
import ../rules/lineup { Lineup }
import ../rules/tracks { Switch, hill_track }
import ../rules/units { in_meters }
import ./geometry { point_on, wagon_meters }
import ./marks { GentleStretch, Peg, Route, peg_point }
import ./octopus { LeverPose, Octopus }
import ./poses { standing_levers, standing_poses }
import ./rails { SwitchBlade }
import ./trains { Outlines, PlacedEngine, PlacedWagon, WagonPose }

// Each wagon's peg, if it has a siding.
pub live pegs = List.filled_by(planning.aims.size, place => {
  aim = planning.aims[place]
  aim.siding.map(siding => peg_point(siding, Forecast(planning.shift.arrivals[place], aim.push)))
})

pub view PlanLayer() {
  live forecast = Forecast(planning.kind, planning.aim.push)
  live levers = standing_levers(planning.lineup)

  <Switches lineup={planning.lineup} levers={@levers}/>
  if planning.aim.siding is some(siding) {
    <Route siding={siding} forecast={@forecast}/>
  }
  <WaitingEngines lineup={planning.lineup}/>
  if planning.aim.siding is some(siding) { <GentleStretch siding={siding} forecast={@forecast}/> }
  for pose in standing_poses(planning.lineup) { <PlacedWagon pose={pose}/> }
  for place, kind in planning.shift.arrivals key place {
    number = planning.lineup.string[place]
    (nose, is_damaged) = (-F64(place) * wagon_meters, planning.lineup.is_damaged(number))
    <PlacedWagon
      pose={WagonPose { number, kind, track: hill_track, nose, is_damaged }}
      is_selected={place == planning.selected}
    />
  }
  for place, peg in @pegs key place {
    point = peg else continue
    <Peg
      number={planning.lineup.string[place]}
      point={point}
      is_selected={place == planning.selected}
    />
  }
  <Octopus
    levers={@levers}
    mood={:content}
    watching={@pegs[planning.selected] else point_on(hill_track, 20.0)}
  />
}

pub view Switches(lineup: Lineup, levers: [LeverPose]) {
  for lever in levers {
    side = lineup.levers[Int(lever.switch)]
    <SwitchBlade switch={lever.switch} side={side} is_held={lever.is_held}/>
  }
}

pub view WaitingEngines(lineup: Lineup) {
  for order in lineup.shift.orders {
    <Outlines order={order}/>
    <PlacedEngine siding={order.siding} meters={in_meters(order.engine)}/>
  }
}
