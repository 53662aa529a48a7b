// The yard as it stands while the player plans.
import ../planning
import ../rules/forecast { Forecast }
import ../rules/tracks { Switch, hill_track }
import ../rules/units { in_meters }
import ../rules/lineup { resting_levers }
import ./geometry { point_on, wagon_meters }
import ./marks { GentleStretch, Peg, Route, peg_point }
import ./octopus { LeverPose, Octopus, lean_of }
import ./rails { SwitchBlade }
import ./trains { Outlines, PlacedEngine, PlacedWagon, WagonPose }

const levers = Switch.all.map(switch => LeverPose {
  switch,
  lean: lean_of(resting_levers[Int(switch)]),
  is_held: false,
})

// Each wagon's peg, if it has a siding.
pub live pegs = List.filled_by(planning.aims.size, place => {
  aim = planning.aims[place]
  aim.siding.map(siding => peg_point(siding, Forecast(planning.shift.arrivals[place], aim.push)))
})

pub view PlanLayer() {
  live forecast = Forecast(planning.kind, planning.aim.push)

  for switch in Switch.all {
    <SwitchBlade switch={switch} side={resting_levers[Int(switch)]} is_held={false}/>
  }
  if planning.aim.siding is some(siding) {
    <Route siding={siding} forecast={@forecast}/>
  }
  for order in planning.shift.orders {
    <Outlines order={order}/>
    <PlacedEngine siding={order.siding} meters={in_meters(order.engine)}/>
  }
  if planning.aim.siding is some(siding) { <GentleStretch siding={siding} forecast={@forecast}/> }
  for place, kind in planning.shift.arrivals key place {
    <PlacedWagon
      pose={WagonPose { place, kind, track: hill_track, nose: -F64(place) * wagon_meters }}
      is_selected={place == planning.selected}
    />
  }
  for place, peg in @pegs key place {
    point = peg else continue
    <Peg number={place + 1} point={point} is_selected={place == planning.selected}/>
  }
  <Octopus
    levers={levers}
    mood={:content}
    watching={@pegs[planning.selected] else point_on(hill_track, 20.0)}
  />
}
