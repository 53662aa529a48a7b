// Where everything is before a run, or during it. `time` is in ticks, and may fall between two.
import ../rules/lineup { Lineup }
import ../rules/report { Train }
import ../rules/run { Run }
import ../rules/tracks { Switch, switch_length }
import ../rules/units { in_meters }
import ../rules/wagon { Wagon }
import ./departure { engine_travel, travel_with, wagon_travel }
import ./geometry { Point, point_on, width, x_at }
import ./octopus { LeverPose, lean_of }
import ./pull_motion { PullMotion }
import ./trains { WagonPose }

const ticks_to_throw = 12.0

fn tick_at(run: Run, time: F64) -> Int { time.floor().to_int_clamped(0, run.last_tick()) }

fn pose_at(nose: Int, wagon: Wagon, lineup: Lineup) -> WagonPose {
  WagonPose {
    number: wagon.number,
    kind: wagon.kind,
    track: wagon.track,
    nose: in_meters(nose),
    is_damaged: lineup.is_damaged(wagon.number),
  }
}

// This puts the furthest wagons first, so that the nearer ones are drawn over them.
fn back_to_front(poses: [WagonPose]) -> List<WagonPose> {
  poses.sorted_by(pose => Int(pose.track.first()))
}

pub fn standing_poses(lineup: Lineup) -> List<WagonPose> {
  back_to_front(lineup.standing.map(wagon => pose_at(wagon.nose, wagon, lineup)))
}

pub fn pull_poses(pull: PullMotion, lineup: Lineup) -> List<WagonPose> {
  pulled = List.filled_by(
    pull.wagons.size,
    place => pose_at(pull.nose_of(place), pull.wagons[place], lineup),
  )
  back_to_front(standing_poses(lineup) + pulled)
}

pub fn standing_levers(lineup: Lineup) -> List<LeverPose> {
  Switch.all.map(switch => LeverPose {
    switch,
    lean: lean_of(lineup.levers[Int(switch)]),
    is_held: lineup.standing.any(wagon => wagon.stands_on(switch)),
  })
}

pub fn pull_levers(pull: PullMotion, lineup: Lineup) -> List<LeverPose> {
  standing_levers(lineup)
    .map(lever => LeverPose { ..lever, is_held: lever.is_held or pull.is_on(lever.switch) })
}

pub fn wagon_poses(run: Run, trains: [Train], time: F64) -> List<WagonPose> {
  var poses = List<WagonPose>()
  for place, wagon in run.frames[tick_at(run, time)].wagons {
    next = run.frames[tick_at(run, time + 1.0)].wagons[place]
    var nose = in_meters(wagon.nose) + in_meters(next.nose - wagon.nose) * (time - time.floor())
    nose += travel_with(trains, wagon, place, time - F64(run.last_tick()))
    is_damaged = run.lineup.is_damaged(wagon.number)
      or run.meetings.any(met => F64(met.tick) <= time and met.damages(place))
    poses.push(WagonPose {
      number: wagon.number,
      kind: wagon.kind,
      track: next.track,
      nose,
      is_damaged,
    })
  }

  back_to_front(poses)
}

pub fn engine_meters(run: Run, train: Train, time: F64) -> F64 {
  in_meters(train.order.engine) + engine_travel(train, time - F64(run.last_tick()))
}

// Whether the train has left, and its last wagon is out of the picture.
pub fn has_gone(run: Run, train: Train, time: F64) -> Bool {
  for place, wagon in run.wagons_at_rest() {
    if wagon.track != :siding(train.order.siding) { continue }
    travel = wagon_travel(train, place, time - F64(run.last_tick()))
    if x_at(in_meters(wagon.tail()) + travel) < width { return false }
  }

  train.departs()
}

// The middle of the wagons that are coasting, or the engines' end of the yard once none is.
pub fn center_of_action(run: Run, time: F64) -> Point {
  points = run.frames[tick_at(run, time + 1.0)].wagons
    .filter(wagon => wagon.stage == :rolling and wagon.speed > 0)
    .map(wagon => point_on(wagon.track, in_meters(wagon.nose)))
  if points.is_empty() { return point_on(:siding(:e), 200.0) }
  count = F64(points.size)
  Point { x: points.sum(point => point.x) / count, y: points.sum(point => point.y) / count }
}

pub fn lever_poses(run: Run, trains: [Train], time: F64) -> List<LeverPose> {
  Switch.all.map(switch => lever_pose(switch, run, trains, time))
}

// A switch moves in an instant, and its lever follows over the next few ticks. That's cut short if
// a wagon arrives, so that a held lever is never seen to swing.
fn lever_pose(switch: Switch, run: Run, trains: [Train], time: F64) -> LeverPose {
  is_held = has_wagon_on(switch, run, trains, time)
  since = if is_held { time } else { time - ticks_to_throw }
  recent = run.frames[tick_at(run, since)..tick_at(run, time) + 1]
  lean = recent.sum(frame => lean_of(frame.levers[Int(switch)])) / F64(recent.size)
  LeverPose { switch, lean, is_held }
}

// A wagon that came to rest on a switch is there only until its train has taken it clear.
fn has_wagon_on(switch: Switch, run: Run, trains: [Train], time: F64) -> Bool {
  for place, wagon in run.frames[tick_at(run, time)].wagons {
    if not wagon.stands_on(switch) { continue }
    travel = travel_with(trains, wagon, place, time - F64(run.last_tick()))
    if travel < in_meters(switch.toe + switch_length - wagon.tail()) { return true }
  }

  false
}
