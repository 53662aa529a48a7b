// Rolling stock in its place on the tracks.
import ../rules/shift { Kind, Order, buffer_stop }
import ../rules/tracks { Siding, Track }
import ../rules/units { in_meters }
import ../rules/wagon { WagonNumber }
import ./geometry { placement, point_on, wagon_meters }
import ./stock { BufferStop, Engine, WagonArt }

// `nose` is in meters.
pub data WagonPose {
  key number: WagonNumber,
  kind: Kind,
  track: Track,
  nose: F64,
  is_damaged: Bool = false,
}

pub view PlacedWagon(pose: WagonPose, is_selected: Bool = false) {
  <g
    class="wagon"
    class.selected={is_selected}
    class.damaged={pose.is_damaged}
    transform={placement(pose.track, pose.nose)}
  >
    <WagonArt kind={pose.kind}/>
    if pose.is_damaged {
      <path class="plaster" d="M 6 -27 l 4 -4 l 13 13 l -4 4 z M 19 -31 l 4 4 l -13 13 l -4 -4 z"/>
    }
    <circle class="tag" cy="-15" r="7"/>
    <text y="-11">"{pose.number}"</text>
    if is_selected { <path class="pointer" d="M -8 -52 h 16 l -8 12 z"/> }
  </g>
}

// Faint wagons behind an engine show what it has ordered.
pub view Outlines(order: Order) {
  for slot, kind in order.wagons key slot {
    nose = in_meters(order.engine) - F64(slot) * wagon_meters
    <g class="outline" transform={placement(:siding(order.siding), nose)}>
      <rect x="-21" y="-35" width="42" height="39" rx="6"/>
      <g opacity="0.45"><WagonArt kind={kind}/></g>
    </g>
  }
}

// An engine stands as a wagon would, with its rear coupling at `meters`.
pub view PlacedEngine(siding: Siding, meters: F64) {
  <g class="placed-engine" transform={placement(:siding(siding), meters + wagon_meters)}>
    <Engine/>
  </g>
}

pub view PlacedBufferStop(siding: Siding) {
  <g transform="translate({point_on(:siding(siding), in_meters(buffer_stop)).text()})">
    <BufferStop/>
  </g>
}
