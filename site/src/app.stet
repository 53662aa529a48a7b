import ./picture/geometry { Point, height, placement, width }
import ./picture/octopus { LeverPose, Octopus }
import ./picture/stock { Engine, WagonArt }
import ./rules/shift { Kind }
import ./picture/rails { Rails, SidingSign, SwitchBlade }
import ./picture/scenery { Scenery }
import ./rules/tracks { Siding, Switch, hill_track }
import ./rules/yard { resting_levers }

view Page() {
  <main>
    <h1>"The Octopus Shunting Yard"</h1>
    <svg viewBox="0 0 {width} {height}" role="img" aria-label="The yard">
      <Scenery wind={:calm}/>
      <Rails/>
      for switch in Switch.all {
        <SwitchBlade switch={switch} side={resting_levers[Int(switch)]} is_held={false}/>
      }
      for siding in Siding.all { <SidingSign siding={siding} is_chosen={false}/> }
      for place, kind in Kind.all key place {
        <g transform={placement(hill_track, F64(place * -10))}><WagonArt kind={kind}/></g>
      }
      <g transform="translate(1200 372)"><Engine/></g>
      <Octopus
        levers={Switch.all.map(switch => LeverPose { switch, lean: 1.0, is_held: false })}
        mood={:content}
        watching={Point { x: width, y: 0.0 }}
      />
    </svg>
  </main>
}
