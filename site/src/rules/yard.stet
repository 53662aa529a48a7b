// The whole yard in motion. In each tick the octopus sets what levers it can, the wagons roll, and
// any that have met either couple or bump.
import ./meeting { Body, Meeting, coupling_limit, speeds_after }
import ./shift { Shift, Shove, nearest_end, push_speed }
import ./tracks { Switch, Track }
import ./wagon { Levers, Wagon, pull_on, wagon_length }

// At first the switches lie for the straight road, to siding E.
pub const resting_levers: Levers = [:right, :left, :left, :left, :left, :right, :right, :right]

// The wagons are in the order in which they go over the hill.
pub type Yard {
  shift: Shift,
  pub readonly wagons: List<Wagon>,
  pub readonly levers: Levers = resting_levers,
  pub readonly meetings: List<Meeting> = [],
  pub readonly tick: Int = 0,
}
  // No wagon ever passes into another, or through the end of its siding.
  claim keep_clear(@wagons)
  claim every wagon in @wagons { wagon.nose <= end_of(wagon.track, @shift) }
  claim every wagon in @wagons { wagon.is_on_its_track() }
  // No wagon is derailed, since a switch always lies the way that the wagons on it are going.
  claim every wagon in @wagons {
    every switch: Switch {
      if wagon.stands_on(switch) { wagon.has_taken(switch, @levers[Int(switch)]) }
    }
  }

// On any one track, the wagons stand in the order of their release, and don't overlap.
pub spec fn keep_clear(wagons: [Wagon]) -> Bool {
  every later in 0..wagons.size {
    every earlier in 0..later {
      if wagons[later].follows(wagons[earlier]) { wagons[later].nose <= wagons[earlier].tail() }
    }
  }
}

// Lines up the arrivals behind the crest, with a shove from the plan for each.
pub fn Yard.new(shift: Shift, plan: [Shove]) -> Yard {
  require plan.size == shift.arrivals.size

  wagons = List.filled_by(plan.size, place => Wagon {
    kind: shift.arrivals[place],
    shove: plan[place],
    cut: place,
    nose: -place * wagon_length,
  })

  Yard { shift, wagons }
}

fn end_of(track: Track, shift: Shift) -> Int {
  match track {
    :siding(siding) => shift.end_of(siding)
    :approach(_) => nearest_end
  }
}

pub fn is_occupied(switch: Switch, wagons: [Wagon]) -> Bool {
  claim if every wagon in wagons { wagon.is_on_its_track() } {
    result == any wagon in wagons { wagon.covers(switch) }
  }

  wagons.any(wagon => wagon.stands_on(switch))
}

pub fn Yard.is_at_rest(self) -> Bool { @wagons.all(wagon => wagon.speed == 0) }

// Nothing rolls backward, and no wagon is lost or changes its load.
spec fn only_rolls_forward(before: [Wagon], after: [Wagon]) -> Bool {
  after.size == before.size and every place in 0..before.size {
    after[place].nose >= before[place].nose and after[place].kind == before[place].kind
  }
}

pub fn Yard.advance(edit self) {
  // A switch never moves while a wagon stands on it.
  claim every switch: Switch {
    if any wagon in old @wagons { wagon.covers(switch) } {
      @levers[Int(switch)] == old @levers[Int(switch)]
    }
  }

  claim only_rolls_forward(old @wagons, @wagons)

  @tick += 1
  @set_levers()
  @change_speeds()
  for place in 0..@wagons.size { @roll(place) }

  for place in 0..@wagons.size {
    if @meeting_of(place) is some(meeting) { @settle(meeting) }
  }
}

// The octopus sets each free switch for the next wagon that will come to it.
fn Yard.set_levers(edit self) {
  for switch in Switch.all {
    if is_occupied(switch, @wagons) { continue }
    next = @wagons.first_where(wagon => wagon.is_bound_for(switch)) else continue
    @levers[Int(switch)] = switch.side_toward(next.shove.siding)
  }
}

fn Yard.change_speeds(edit self) {
  claim only_rolls_forward(old @wagons, @wagons)

  for place in 0..@wagons.size {
    pull = @pull_on_cut(@wagons[place].cut)
    edit wagon = @wagons[place]
    if wagon.stage == :waiting and wagon.nose >= 0 {
      wagon.stage = :rolling
      wagon.speed = push_speed(wagon.shove.push)
    }

    if wagon.stage == :rolling { wagon.speed = max(wagon.speed + pull, 0) }
  }
}

// Coupled wagons roll as one, and the heavy ones have the most say.
fn Yard.pull_on_cut(self, cut: Size) -> Int {
  var force = 0
  for wagon in @wagons {
    if wagon.cut == cut {
      force += wagon.kind.tonnes() * pull_on(wagon.kind, wagon.nose, @shift.wind)
    }
  }

  force / @tonnes_of(cut)
}

fn Yard.tonnes_of(self, cut: Size) -> Int {
  @wagons.sum(wagon => if wagon.cut == cut { wagon.kind.tonnes() } else { 0 })
}

// The nearest thing in a wagon's way is another wagon, or if that's none, the end of its track.
data Obstacle { position: Int, wagon: Size? }

fn Yard.obstacle_of(self, place: Size) -> Obstacle {
  claim @wagons[place].nose <= result.position <= end_of(@wagons[place].track, @shift)
  claim every earlier in 0..place {
    if @wagons[place].follows(@wagons[earlier]) { result.position <= @wagons[earlier].tail() }
  }

  wagon = @wagons[place]
  var nearest = Obstacle { position: end_of(wagon.track, @shift), wagon: none }
  for earlier in 0..place {
    ahead = @wagons[earlier]
    if wagon.follows(ahead) and ahead.tail() < nearest.position {
      nearest = Obstacle { position: ahead.tail(), wagon: earlier }
    }
  }

  nearest
}

fn Yard.roll(edit self, place: Size) {
  claim only_rolls_forward(old @wagons, @wagons)

  limit = @obstacle_of(place).position
  edit wagon = @wagons[place]
  wagon.roll_to(min(wagon.nose + wagon.speed, limit), @levers)
}

// A wagon meets what's in its way if it's touching it, and is going faster.
fn Yard.meeting_of(self, place: Size) -> Meeting? {
  obstacle = @obstacle_of(place)
  speed_ahead = obstacle.wagon.map(ahead => @wagons[ahead].speed) else 0
  closing_speed = @wagons[place].speed - speed_ahead
  if @wagons[place].nose < obstacle.position or closing_speed <= 0 { return none }
  Meeting { tick: @tick, wagon: place, struck: obstacle.wagon, closing_speed }
}

fn Yard.settle(edit self, meeting: Meeting) {
  // Two wagons that meet gently are coupled, and a bump couples nothing.
  claim if meeting.closing_speed <= coupling_limit and meeting.struck is some(struck) {
    @wagons[meeting.wagon].cut == @wagons[struck].cut
  }

  claim if meeting.closing_speed > coupling_limit {
    every place in 0..@wagons.size { @wagons[place].cut == old @wagons[place].cut }
  }

  claim only_rolls_forward(old @wagons, @wagons)
  claim @meetings == old @meetings + [meeting]

  @meetings.push(meeting)
  cut = @wagons[meeting.wagon].cut
  struck = meeting.struck else return @park(cut)
  if @wagons[struck].stage == :parked { @park(cut) } else { @share_speed(meeting.wagon, struck) }
  if not meeting.is_bump() { @couple(cut, @wagons[struck].cut) }
}

fn Yard.park(edit self, cut: Size) {
  for edit wagon in @wagons {
    if wagon.cut != cut { continue }
    wagon.stage = :parked
    wagon.speed = 0
  }
}

fn Yard.share_speed(edit self, behind: Size, ahead: Size) {
  (rear_cut, front_cut) = (@wagons[behind].cut, @wagons[ahead].cut)
  (rear_speed, front_speed) = speeds_after(@body_of(behind), @body_of(ahead))
  for edit wagon in @wagons {
    if wagon.cut != rear_cut and wagon.cut != front_cut { continue }
    wagon.speed = if wagon.cut == front_cut { front_speed } else { rear_speed }

    // One that was still waiting loses its push, which would drive it into its own cut.
    wagon.stage = :rolling
  }
}

fn Yard.body_of(self, place: Size) -> Body {
  Body { tonnes: @tonnes_of(@wagons[place].cut), speed: @wagons[place].speed }
}

fn Yard.couple(edit self, rear_cut: Size, front_cut: Size) {
  for edit wagon in @wagons {
    if wagon.cut == rear_cut { wagon.cut = front_cut }
  }
}
