// The words that pop up where something has just happened.
import ../rules/story { Incident }
import ../rules/units { in_meters }
import ./geometry { point_on }

pub view Callout(incident: Incident) {
  <g
    class="callout {incident.what.name}"
    transform="translate({point_on(incident.track, in_meters(incident.position)).text()})"
  >
    <circle cy="-8" r="14" pathLength="10"/>
    <text y={if incident.what == :stray { -62 } else { -42 }}>
      {incident.caption}
    </text>
  </g>
}
