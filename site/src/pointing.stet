// Aiming by pointing at the yard. A press on a track sends the selected wagon there, and a press on
// a peg or a waiting wagon selects that wagon. steady.stet holds the picture still meanwhile.
import ./picture/geometry { Point, meters_at, nearest_siding, point_on, wagon_meters, width }
import ./picture/marks { peg_drop }
import ./picture/plan_layer
import ./planning { Pick }
import ./playback
import ./rules/aim { Aim }
import ./rules/forecast { push_toward }
import ./rules/plans { Plans }
import ./rules/tracks { Siding, Switch, hill_track }
import ./rules/units { in_meters, meter }
import ./saved
import ./steady

// How near the pointer has to be to each thing, in the picture's units.
const peg_reach = 12.0
const track_reach = 36.0

// A peg stays put until the pointer has moved this far, so that a click only selects it.
const peg_slack = 4.0

// People point at a wagon's outline, which stands above its rails.
const outline_offset = -13.0

// `before` is the aim to go back to if the browser takes the gesture over, as it does to scroll.
// `plans_before` has any later releases, which another siding drops and going back must restore.
// `offset` is how far the pointer is below the rails that it means.
data Drag {
  pointer: Int,
  pick: Pick,
  before: Aim,
  plans_before: Plans,
  offset: F64,
  resting_at: Point?,
}

var drag: Drag? = none
pub live is_dragging = @drag is not none

pub fn press(event: PointerEvent) {
  is_second_finger = @drag is some(held) and held.pointer != event.id
  if event.button != 0 or is_second_finger or not playback.is_planning { return }
  steady.keep_desk_height()
  point = point_of(event)
  if peg_at(point) is some(place) {
    planning.select(place)
    start_drag(event, peg_drop, resting_at: point)
  } else if waiting_wagon_at(point) is some(place) {
    planning.select(place)
  } else if is_on_a_track(point) {
    start_drag(event, outline_offset)
    move(event)
  }
}

fn start_drag(event: PointerEvent, offset: F64, resting_at: Point? = none) {
  @drag = Drag {
    pointer: event.id,
    pick: planning.pick,
    before: planning.aim,
    plans_before: planning.shift_plans,
    offset,
    resting_at,
  }
}

pub fn move(event: PointerEvent) {
  held = drag_by(event) else return
  point = point_of(event)
  if held.resting_at is some(start) and start.distance_to(point) < peg_slack { return }
  @drag = Drag { ..held, resting_at: none }
  aim = aim_at(Point { ..point, y: point.y - held.offset })

  // A drag that strays over another siding and comes back has changed only the push.
  if aim.siding == held.before.siding and aim.siding != planning.aim.siding { go_back(held) }
  planning.set_aim(aim)
}

pub fn lift(event: PointerEvent) {
  if @drag?.pointer == event.id { @drag = none }
}

pub fn cancel(event: PointerEvent) {
  if drag_by(event) is some(held) { go_back(held) }
  lift(event)
}

fn go_back(held: Drag) {
  planning.set_aim(held.before)
  saved.restore_releases(planning.number, held.plans_before)
}

// A drag loses its hold if another wagon, release or shift is chosen, or the string is released.
fn drag_by(event: PointerEvent) -> Drag? {
  held = try @drag
  if not playback.is_planning or held.pick != planning.pick { return none }
  if held.pointer == event.id { held } else { none }
}

fn point_of(event: PointerEvent) -> Point {
  scale = width / event.width
  Point { x: event.x * scale, y: event.y * scale }
}

fn peg_at(point: Point) -> Size? {
  if is_near(plan_layer.pegs[planning.selected], point) { return planning.selected }
  plan_layer.pegs.find_last_where(peg => is_near(peg, point))
}

fn is_near(peg: Point?, point: Point) -> Bool {
  peg is some(center) and center.distance_to(point) < peg_reach
}

fn waiting_wagon_at(point: Point) -> Size? {
  meters = meters_at(point.x)
  place = try (-meters / wagon_meters).floor().to_int()
  is_on_hill = (point_on(hill_track, meters).y - point.y).abs() < track_reach
  if is_on_hill and 0 <= place < planning.aims.size { place } else { none }
}

fn is_on_a_track(point: Point) -> Bool {
  meters = meters_at(point.x)
  on_track = point_on(:siding(nearest_siding(point)), meters)
  meters > in_meters(Switch.one.toe) and on_track.distance_to(point) < track_reach
}

fn aim_at(point: Point) -> Aim {
  target = (meters_at(point.x) * F64(meter)).to_int_clamped(0, 300 * meter)
  Aim { siding: nearest_siding(point), push: push_toward(target, planning.kind) }
}
