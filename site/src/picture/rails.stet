// The permanent way: tracks, switches, letters and distance posts.
import ../rules/tracks { Side, Siding, Switch, branch, switch_length }
import ../rules/units { in_meters }
import ./geometry { meters_at, path_along, point_on, siding_y, width, x_at }

pub view Rails() {
  live routes =
    Siding.all.map(siding => path_along(:siding(siding), -70.0, meters_at(width + 10.0))).join(" ")

  for meters in 100..=250 by 50 {
    <path class="post-line" d="M {x_at(F64(meters))} 160 V 574"/>
    <text class="post" x={x_at(F64(meters))} y="590">"{meters} m"</text>
  }
  <path class="ballast" d={@routes}/>
  <path class="sleepers" d={@routes}/>
  <path class="rail" d={@routes} transform="translate(0 -3)"/>
  <path class="rail" d={@routes} transform="translate(0 3)"/>
}

pub view SidingSign(siding: Siding, is_chosen: Bool) {
  <g class="sign" class.chosen={is_chosen} transform="translate(1420 {siding_y(siding) - 4.0})">
    <rect x="-13" y="-13" width="26" height="26" rx="7"/>
    <text y="6">{siding.letter()}</text>
  </g>
}

// The blade shows which way a switch lies, and it turns red while a wagon holds it there.
pub view SwitchBlade(switch: Switch, side: Side, is_held: Bool) {
  live toe = in_meters(switch.toe)
  live spot = point_on(:approach(switch), @toe + 3.0)

  <g class="switch" class.held={is_held} data-side={side.name}>
    <path d={path_along(branch(switch, side), @toe, @toe + in_meters(switch_length))}/>
    <circle cx={@spot.x} cy={@spot.y + 21.0} r="9"/>
    <text x={@spot.x} y={@spot.y + 25.5}>"{switch.number()}"</text>
  </g>
}
