// Where the yard's tracks lie in the picture, and which track lies under a point.
import math { pi }
import ../rules/tracks { Siding, Switch, Track, hill_foot, switch_length }
import ../rules/units { in_meters }
import ../rules/wagon { wagon_length }

pub const width = 1440.0
pub const height = 600.0

pub const wagon_meters = in_meters(wagon_length)

const crest_x = 290.0
const pixels_a_meter = 4.4
const hill_height = 62.0

// Siding E runs straight on from the hill. The others leave two slanting ladders, one on each side.
const straight_y = 372.0
const siding_spacing = 45.0
const rung_meters = in_meters(Switch.four.toe - Switch.three.toe)

pub data Point { x: F64, y: F64 }

pub fn Point.distance_to(self, other: Point) -> F64 { (@x - other.x).hypot(@y - other.y) }

pub fn x_at(meters: F64) -> F64 { crest_x + meters * pixels_a_meter }
pub fn meters_at(x: F64) -> F64 { (x - crest_x) / pixels_a_meter }

fn rows_below_straight(siding: Siding) -> F64 { F64(Int(siding) - Int(Siding.e)) }

pub fn siding_y(siding: Siding) -> F64 { straight_y + rows_below_straight(siding) * siding_spacing }

// The routes to all of a track's sidings are the same as far as it goes, so any of them will do.
pub fn point_on(track: Track, meters: F64) -> Point {
  Point { x: x_at(meters), y: straight_y - rise(meters) + sideways(track.first(), meters) }
}

pub fn nearest_siding(point: Point) -> Siding {
  // Where routes haven't yet divided, the one that ends up nearest to the point wins.
  Siding.all.min_by(
    siding => (
      (point_on(:siding(siding), meters_at(point.x)).y - point.y).abs().round(),
      (siding_y(siding) - point.y).abs(),
    )
  ) else panic("the yard has sidings")
}

// The top of the hill is under the middle of the wagon that's about to go.
fn rise(meters: F64) -> F64 {
  top = -wagon_meters / 2.0
  foot = if meters < top { -105.0 } else { in_meters(hill_foot) }
  climbed = ((meters - foot) / (top - foot)).clamp(0.0, 1.0)
  hill_height * climbed * climbed * (3.0 - 2.0 * climbed)
}

fn sideways(siding: Siding, meters: F64) -> F64 {
  rows = rows_below_straight(siding)
  (entry, direction) = if rows < 0.0 { (Switch.one, -1.0) } else { (Switch.two, 1.0) }
  along = meters - in_meters(entry.toe)
  on_ladder = eased(along) - eased(along - rows.abs() * rung_meters)
  direction * on_ladder * siding_spacing / rung_meters
}

// A line that's flat up to a switch's toe, curves along the switch, and then climbs one for one.
fn eased(past_toe: F64) -> F64 {
  length = in_meters(switch_length)
  curved = past_toe.clamp(0.0, length)
  curved * curved / (2.0 * length) + max(past_toe - length, 0.0)
}

pub fn Point.text(self) -> Text { "{@x.to_fixed(1)} {@y.to_fixed(1)}" }

pub fn path_along(track: Track, from: F64, to: F64) -> Text {
  steps = ((to - from) / 2.0).ceil().to_int_clamped(1, 500)
  points =
    List.filled_by(steps + 1, step => point_on(track, min(from + 2.0 * F64(step), to)).text())
  "M {points.join(" L ")}"
}

// A wagon is drawn facing right, with the rails under its middle at the origin. This transform
// stands it on a track, and stretches it on a slant so that coupled wagons still touch.
pub fn placement(track: Track, nose_meters: F64) -> Text {
  (nose, tail) = (point_on(track, nose_meters), point_on(track, nose_meters - wagon_meters))
  middle = Point { x: (nose.x + tail.x) / 2.0, y: (nose.y + tail.y) / 2.0 }
  slant = (nose.y - tail.y).atan2(nose.x - tail.x)
  degrees = slant * 180.0 / pi
  "translate({middle.text()}) rotate({degrees.to_fixed(1)}) scale({(1.0 / slant.cos()).to_fixed(2)} 1)"
}
