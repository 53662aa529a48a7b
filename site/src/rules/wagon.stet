// One wagon on its way through the yard.
import ./shift { Kind, Shove, Wind, buffer_stop, longest_string }
import ./tracks {
  Side, Switch, Track, branch, feeder, hill_foot, hill_track, lies_beyond, switch_length,
}
import ./units { Speed, kmh, meter }

pub const wagon_length = 10 * meter

pub type Position = Int where -longest_string * wagon_length <= it <= buffer_stop

// The string creeps up to the crest at this speed, which lets a wagon go every 12 seconds.
pub const creeping_speed = 3 * kmh

// The speed that the hill adds in each tick.
const hill_acceleration = 72

// The way that each switch lies, in the order of their numbers.
pub type Levers = [Side; 8]

// A parked wagon has reached the end of its siding, or another parked wagon, and has its brake on.
// One that has merely run out of speed is still rolling, and can be nudged along.
pub type Stage = waiting | rolling | parked

// Wagons are numbered from 1 as they arrive, and keep their numbers for the whole shift.
pub type WagonNumber = Int where 1 <= it <= longest_string

// Wagons that are coupled together make up a cut, and have the same number in `cut`.
pub data Wagon {
  number: WagonNumber,
  kind: Kind,
  shove: Shove,
  cut: Size,
  nose: Position,
  track: Track = hill_track,
  speed: Speed = creeping_speed,
  stage: Stage = :waiting,
}

pub fn Wagon.tail(self) -> Int { @nose - wagon_length }

// The speed that a wagon gains in a tick, if it's on its own with its nose at this position.
pub fn acceleration_of(kind: Kind, nose: Int, wind: Wind) -> Int {
  (if nose < hill_foot { hill_acceleration } else { 0 }) - kind.drag(wind)
}

pub fn Wagon.has_taken(self, switch: Switch, side: Side) -> Bool {
  branch(switch, side).leads_to(@track)
}

// A wagon's track is the one that its nose is on.
pub spec fn Wagon.is_on_its_track(self) -> Bool {
  (if feeder(@track) is some(last) { @nose > last.toe })
    and if @track is :approach(next) { @nose <= next.toe }
}

// Whether any part of this 10 m wagon is over any part of that 12 m switch.
pub spec fn Wagon.covers(self, switch: Switch) -> Bool {
  lies_beyond(@track, switch) and switch.toe < @nose < switch.toe + (12 + 10) * meter
}

// A wagon stands on a switch from when its nose takes a branch until its tail has cleared it.
pub fn Wagon.stands_on(self, switch: Switch) -> Bool {
  claim if @is_on_its_track() { result == @covers(switch) }

  (@has_taken(switch, :left) or @has_taken(switch, :right)) and @tail() < switch.toe + switch_length
}

pub fn Wagon.is_astray(self) -> Bool { not @track.leads_to(:siding(@shove.siding)) }

pub fn Wagon.is_bound_for(self, switch: Switch) -> Bool {
  approach = Track.approach(switch)
  @track == approach or (@track.leads_to(approach) and approach.leads_to(:siding(@shove.siding)))
}

// Whether this wagon could run into one that went over the hill before it, which it could if
// there's a siding that both may still reach.
pub fn Wagon.follows(self, earlier: Wagon) -> Bool {
  Int(@track.first()) <= Int(earlier.track.last())
    and Int(earlier.track.first()) <= Int(@track.last())
}

// The track that a nose is on, if it has come along this one and over no more than one switch.
pub spec fn track_at(nose: Int, track: Track, levers: Levers) -> Track {
  if track is :approach(switch) and nose > switch.toe {
    branch(switch, levers[Int(switch)])
  } else {
    track
  }
}

// Rolls forward, and takes each switch on the way just as it lies.
pub fn Wagon.roll_to(edit self, nose: Position, levers: Levers) {
  claim (old @track).leads_to(@track)
  claim if (old self).is_on_its_track() and nose >= old @nose { @is_on_its_track() }
  claim if (old self).is_on_its_track() and nose <= old @nose + wagon_length {
    @track == track_at(nose, old @track, levers)
  }

  claim self == Wagon { ..old self, nose, track: @track }

  @nose = nose
  while @track is :approach(switch) and nose > switch.toe {
    decreases Int(@track.last()) - Int(@track.first())

    @track = branch(switch, levers[Int(switch)])
  }
}
