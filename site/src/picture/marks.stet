// The octopus's chalk marks, which show how each wagon would roll alone and in still air.
import ../rules/forecast { Forecast }
import ../rules/tracks { Siding }
import ../rules/units { in_meters }
import ./geometry { Point, path_along, point_on }

// A mark that would be off the edge of the picture is drawn here.
const furthest_meters = 251.0

pub const peg_drop = 15.0

fn shown_meters(position: Int) -> F64 { min(in_meters(position), furthest_meters) }

// A wagon's peg hangs below the track, at the middle of its gentle stretch.
pub fn peg_point(siding: Siding, forecast: Forecast) -> Point {
  on_track = point_on(:siding(siding), shown_meters(forecast.middle()))
  Point { ..on_track, y: on_track.y + peg_drop }
}

pub view Route(siding: Siding, forecast: Forecast) {
  <path class="fast" d={path_along(:siding(siding), 0.0, shown_meters(forecast.gentle_from))}/>
}

pub view GentleStretch(siding: Siding, forecast: Forecast) {
  live stretch =
    path_along(:siding(siding), shown_meters(forecast.gentle_from), shown_meters(forecast.stop))

  <path class="chalk" d={@stretch}/>
  <path class="gentle" d={@stretch}/>
}

pub view Peg(number: Int, point: Point, is_selected: Bool) {
  <g class="peg" class.selected={is_selected} transform="translate({point.text()})">
    <path d="M 0 -16 L 7.5 -6.5 A 10 10 0 1 1 -7.5 -6.5 Z"/>
    <text y="5">"{number}"</text>
  </g>
}
