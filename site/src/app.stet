import ./picture/geometry { height, width }
import ./picture/rails { Rails, SidingSign, SwitchBlade }
import ./picture/scenery { Scenery }
import ./rules/tracks { Siding, Switch }
import ./rules/yard { resting_levers }

view Page() {
  <main>
    <h1>"The Octopus Shunting Yard"</h1>
    <svg viewBox="0 0 {width} {height}" role="img" aria-label="The yard">
      <Scenery wind={:calm}/>
      <Rails/>
      for switch in Switch.all {
        <SwitchBlade switch={switch} side={resting_levers[Int(switch)]} is_held={false}/>
      }
      for siding in Siding.all { <SidingSign siding={siding} is_chosen={false}/> }
    </svg>
  </main>
}
