// The whole yard in motion. In each tick the octopus sets what levers it can, the wagons roll, and
// any that have met either couple or bump.
import ./laws/contact {
  couplings_are_logged, has_true_speed, is_a_contact, is_at_the_end, is_noticed, is_real,
}
import ./laws/layout {
  cuts_are_whole, cuts_move_as_one, has_room, is_on_the_rails, keep_clear, one_strikes_a_cut,
  touches,
}
import ./laws/motion {
  follows_on, goes_its_speed, has_rolled, only_rolls_forward, stay_coupled, stay_in_place,
  stay_parked,
}
import ./laws/progress {
  are_accelerated, clears_the_way, go_their_speeds, has_effect, makes_progress, tick_makes_progress,
  undoes_nothing,
}
import ./laws/strays {
  is_arriving, is_ready, strays_only_if_held, strays_were_held, was_held_if_astray,
}
import ./lineup { Lineup }
import ./meeting { Body, Meeting, Tonnes, coupling_limit, speeds_after }
import ./shift { Shift, Shove, longest_string, nearest_end, push_speed, strongest_drag }
import ./tracks { Switch, Track }
import ./units { top_speed }
import ./wagon { Levers, Wagon, acceleration_of, wagon_length }

// The wagons are in the order in which they go over the hill.
pub type Yard {
  pub readonly shift: Shift,
  pub readonly wagons: List<Wagon>,
  pub readonly levers: Levers,
  pub readonly meetings: List<Meeting> = [],
  pub readonly tick: Int = 0,
  pub readonly standing: ProofOnly<List<Wagon>>,
}
  claim @wagons.size <= longest_string
  // No wagon ever passes into another, or through the end of its siding.
  claim keep_clear(@wagons)
  claim every wagon in @wagons { wagon.nose <= end_of(wagon.track, @shift) }
  // No wagon is derailed.
  claim every wagon in @wagons { is_on_the_rails(wagon, @levers) }
  // Coupled wagons stay together.
  claim cuts_are_whole(@wagons)
  claim cuts_move_as_one(@wagons)
  claim couplings_are_logged(@wagons, @meetings, @standing)
  claim every wagon in @wagons {
    if wagon.stage == :parked { wagon.speed == 0 }
  }
  claim every place, wagon in @wagons {
    if wagon.stage == :waiting { wagon.cut == place and wagon.speed > 0 }
  }

// Lines up the string behind the crest, with a shove from the plan for each wagon.
pub fn Yard.new(lineup: Lineup, plan: [Shove]) -> Yard {
  require plan.size == lineup.string.size

  string = List.filled_by(plan.size, place => Wagon {
    number: lineup.string[place],
    kind: lineup.shift.arrivals[place],
    shove: plan[place],
    cut: lineup.standing.size + place,
    nose: -place * wagon_length,
  })

  Yard {
    shift: lineup.shift,
    wagons: lineup.standing + string,
    levers: lineup.levers,
    standing: proof_only(lineup.standing),
  }
}

fn end_of(track: Track, shift: Shift) -> Int {
  match track {
    :siding(siding) => shift.end_of(siding)
    :approach(_) => nearest_end
  }
}

fn is_occupied(switch: Switch, wagons: [Wagon]) -> Bool {
  claim if every wagon in wagons { wagon.is_on_its_track() } {
    result == any wagon in wagons { wagon.covers(switch) }
  }

  wagons.any(wagon => wagon.stands_on(switch))
}

pub fn Yard.is_at_rest(self) -> Bool { @wagons.all(wagon => wagon.speed == 0) }

pub fn Yard.advance(edit self) {
  require @tick < Int.max_value()
  claim never panics
  claim terminates
  claim @tick == old @tick + 1
  claim makes_progress(old @wagons, @wagons)

  // A switch never moves while a wagon stands on it.
  claim every switch: Switch {
    if any wagon in old @wagons { wagon.covers(switch) } {
      @levers[Int(switch)] == old @levers[Int(switch)]
    }
  }

  claim only_rolls_forward(old @wagons, @wagons)
  claim stay_coupled(old @wagons, @wagons)
  claim stay_parked(old @wagons, @wagons)
  claim strays_were_held(old @wagons, @wagons)

  // Each wagon goes as far as its speed takes it, unless it comes up against something.
  spec moving = (old self).accelerated_wagons()
  claim every place in 0..@wagons.size { goes_its_speed(place, moving, @wagons, @shift) }

  // The log gains every meeting that this leads to, and nothing else.
  claim @meetings.size >= old @meetings.size and @meetings[..old @meetings.size] == old @meetings
  claim @accounts_for(@meetings[old @meetings.size..], moving)

  @change_speeds()
  @tick += 1
  @set_levers()
  @roll()
  spec rolled = @wagons
  @settle_meetings()
  proof tick_makes_progress(old @wagons, moving, rolled, @wagons, @shift)
}

// The octopus sets each free switch for the next wagon that will come to it.
fn Yard.set_levers(edit self) {
  claim every switch: Switch {
    if any wagon in @wagons { wagon.covers(switch) } {
      @levers[Int(switch)] == old @levers[Int(switch)]
    }
  }

  claim every switch: Switch { is_ready(switch, @wagons, @levers) }

  for index, switch in Switch.all {
    invariant every done: Switch {
      if Int(done) < index { is_ready(done, @wagons, @levers) }
    }

    if is_occupied(switch, @wagons) { continue }
    next = @wagons.first_where(wagon => wagon.is_bound_for(switch)) else continue
    prove every wagon in @wagons {
      if is_arriving(wagon, switch) { wagon == next }
    }

    @levers[Int(switch)] = switch.side_toward(next.shove.siding)
  }
}

fn Yard.change_speeds(edit self) {
  claim are_accelerated(old @wagons, @wagons)
  claim @wagons == (old self).accelerated_wagons()

  @wagons = @accelerated_wagons()
}

fn Yard.accelerated_wagons(self) -> List<Wagon> {
  @wagons.map(wagon => accelerated(wagon, @acceleration_of_cut(wagon.cut)))
}

fn accelerated(take before: Wagon, acceleration: Int) -> Wagon {
  var wagon = before
  if wagon.stage == :waiting and wagon.nose >= 0 {
    wagon.stage = :rolling
    wagon.speed = push_speed(wagon.shove.push)
  }

  if wagon.stage == :rolling {
    wagon.speed = (wagon.speed + acceleration).clamp(0, top_speed)
  }

  wagon
}

// Coupled wagons roll as one, and the heavy ones have the most say.
fn Yard.acceleration_of_cut(self, cut: Size) -> Int {
  proved require cut < @wagons.size and @wagons[cut].cut == cut
  claim never panics
  claim result >= -strongest_drag

  var force = 0
  for place, wagon in @wagons {
    invariant force
      >= -strongest_drag
        * @wagons[..place].sum(other => if other.cut == cut { other.kind.tonnes() } else { 0 })

    if wagon.cut == cut {
      force += wagon.kind.tonnes() * acceleration_of(wagon.kind, wagon.nose, @shift.wind)
    }
  }

  force / @tonnes_of(cut)
}

fn Yard.tonnes_of(self, cut: Size) -> Tonnes {
  proved require cut < @wagons.size and @wagons[cut].cut == cut
  claim never panics

  @wagons.sum(wagon => if wagon.cut == cut { wagon.kind.tonnes() } else { 0 })
}

// The nearest thing in a wagon's way is the one at the place `ahead`, or if that's none, the end of
// its track.
data Obstacle { position: Int, ahead: Size? }

fn obstacle_of(place: Size, wagons: [Wagon], shift: Shift) -> Obstacle {
  require place < wagons.size
  spec end = end_of(wagons[place].track, shift)
  claim result.position <= end
  claim every earlier in 0..place {
    if wagons[place].follows(wagons[earlier]) { result.position <= wagons[earlier].tail() }
  }

  claim match result.ahead {
    some(ahead) => ahead < place
      and wagons[place].follows(wagons[ahead])
      and result.position == wagons[ahead].tail()
    none => result.position == end
  }

  wagon = wagons[place]
  var nearest = Obstacle { position: end_of(wagon.track, shift), ahead: none }
  for earlier in 0..place {
    ahead = wagons[earlier]
    if wagon.follows(ahead) and ahead.tail() < nearest.position {
      nearest = Obstacle { position: ahead.tail(), ahead: earlier }
    }
  }

  nearest
}

fn Yard.roll(edit self) {
  proved require every switch: Switch { is_ready(switch, @wagons, @levers) }
  claim strays_were_held(old @wagons, @wagons)
  claim go_their_speeds(old @wagons, @wagons, @shift) and undoes_nothing(old @wagons, @wagons)

  claim only_rolls_forward(old @wagons, @wagons)
  claim every place in 0..@wagons.size { has_rolled(old @wagons[place], @wagons[place], @levers) }

  spec before = @wagons
  for place in 0..@wagons.size {
    invariant @wagons.size == before.size
    invariant every done in 0..place { has_rolled(before[done], @wagons[done], @levers) }
    invariant every later in place..before.size { @wagons[later] == before[later] }
    invariant keep_clear(@wagons)
    invariant every done in 0..place { goes_its_speed(done, before, @wagons, @shift) }
    invariant every wagon in @wagons { wagon.nose <= end_of(wagon.track, @shift) }
    invariant every wagon in @wagons { is_on_the_rails(wagon, @levers) }
    invariant every done in 0..place {
      every ahead in 0..done {
        if touches(before[done], before[ahead]) and before[done].cut == before[ahead].cut {
          touches(@wagons[done], @wagons[ahead])
        }
      }
    }

    spec obstacle = obstacle_of(place, @wagons, @shift)
    limit = obstacle_of(place, @wagons, @shift).position
    prove every ahead in 0..place {
      if touches(before[place], before[ahead]) { limit == @wagons[ahead].nose - wagon_length }
    } by {
      has_room(before, @levers, place, ahead)
    }

    edit wagon = @wagons[place]
    wagon.roll_to(min(wagon.nose + wagon.speed, limit), @levers)

    // Without these two steps, the search takes much longer.
    prove goes_its_speed(place, before, @wagons, @shift) by {
      if obstacle.ahead is some(ahead) and @wagons[place].nose == limit {
        prove touches(@wagons[place], @wagons[ahead])
      }
    }

    prove every ahead in 0..place {
      if touches(before[place], before[ahead]) and before[place].cut == before[ahead].cut {
        touches(@wagons[place], @wagons[ahead])
      }
    } by {
      prove @wagons[place].nose == @wagons[ahead].nose - wagon_length
      follows_on(before[place], before[ahead], @levers, @wagons[place].nose)
    }
  }

  prove every place in 0..before.size { was_held_if_astray(place, before, @wagons[place]) } by {
    strays_only_if_held(before, @levers, place, @wagons[place])
  }
}

fn Yard.settle_meetings(edit self) {
  spec before = old @wagons
  spec earlier = old @meetings
  claim stay_in_place(before, @wagons) and stay_coupled(before, @wagons)
  claim stay_parked(before, @wagons)
  claim @meetings.size >= earlier.size and @meetings[..earlier.size] == earlier
  claim @accounts_for(@meetings[earlier.size..], before)
  claim undoes_nothing(before, @wagons) and clears_the_way(before, @wagons, @shift)

  spec var logged: List<Meeting> = []
  for place in 0..@wagons.size {
    invariant stay_in_place(before, @wagons) and stay_coupled(before, @wagons)
    invariant stay_parked(before, @wagons)
    invariant @meetings == earlier + logged
    invariant if every wagon in before { wagon.speed == 0 } { @wagons == before }
    invariant every met in logged { met.place < place and has_effect(met, before, @wagons) }
    invariant every other in 0..before.size {
      if before[other].cut >= place {
        @wagons[other] == before[other]
      } else {
        @wagons[other].cut < place
      }
    }

    invariant every later in place..before.size {
      every ahead in 0..before.size {
        if before[later].cut == later
            and touches(before[later], before[ahead])
            and @wagons[ahead].speed != before[ahead].speed {
          @wagons[ahead].speed < before[ahead].speed
            and any met in logged { met.place == before[ahead].cut }
        }
      }
    }

    invariant every done in 0..place { is_noticed(done, logged, before, before, @shift) }
    invariant every met in logged {
      met.tick == @tick and is_real(met, logged, before, before, @shift)
    }

    prove if before[place].cut != place {
      not is_at_the_end(before[place], @shift) and every ahead in 0..before.size {
        if touches(before[place], before[ahead]) { before[ahead].cut == before[place].cut }
      }
    } by {
      only_touches_its_cut(old self, place)
    }

    if @meeting_of(place) is some(meeting) {
      proof {
        if meeting.struck is some(struck) { one_strikes_a_cut(@wagons, place, struck) }
      }

      @settle(meeting)
      spec logged += [meeting]
    }
  }
}

proof fn only_touches_its_cut(yard: Yard, place: Size) {
  require place < yard.wagons.size, yard.wagons[place].cut != place
  claim not is_at_the_end(yard.wagons[place], yard.shift)
  claim every ahead in 0..yard.wagons.size {
    if touches(yard.wagons[place], yard.wagons[ahead]) {
      yard.wagons[ahead].cut == yard.wagons[place].cut
    }
  } by {
    has_room(yard.wagons, yard.levers, place, ahead)
  }
}

// These are all the meetings of wagons that have just rolled here at the speeds in `moving`.
spec fn Yard.accounts_for(self, logged: [Meeting], moving: [Wagon]) -> Bool {
  moving.size == @wagons.size
    and (every place in 0..moving.size { is_noticed(place, logged, moving, @wagons, @shift) })
    and every met in logged {
      met.tick == @tick and is_real(met, logged, moving, @wagons, @shift)
    }
}

spec fn Yard.is_due(self, meeting: Meeting) -> Bool {
  meeting.tick == @tick
    and is_a_contact(meeting, @wagons, @shift)
    and has_true_speed(meeting, @wagons)
}

// A wagon meets what's in its way if it's touching it, and is going faster.
fn Yard.meeting_of(self, place: Size) -> Meeting? {
  require place < @wagons.size
  spec wagon = @wagons[place]
  claim if result is some(meeting) {
    meeting.place == place and wagon.cut == place and @is_due(meeting)
  }

  claim if is_at_the_end(wagon, @shift) and wagon.speed > 0 {
    result is some(meeting) and meeting.struck is none
  }

  claim every ahead in 0..@wagons.size {
    if touches(wagon, @wagons[ahead]) and wagon.speed > @wagons[ahead].speed {
      result is some(meeting) and meeting.struck == ahead
    }
  }

  obstacle = obstacle_of(place, @wagons, @shift)
  prove every ahead in 0..@wagons.size {
    if touches(@wagons[place], @wagons[ahead]) { obstacle.ahead == ahead }
  } by {
    has_room(@wagons, @levers, place, ahead)
  }

  speed_ahead = obstacle.ahead.map(ahead => @wagons[ahead].speed) else 0
  closing_speed = @wagons[place].speed - speed_ahead
  if @wagons[place].nose < obstacle.position or closing_speed <= 0 { return none }
  Meeting { tick: @tick, place, struck: obstacle.ahead, closing_speed }
}

fn Yard.settle(edit self, meeting: Meeting) {
  proved require @is_due(meeting)
  proved require @wagons[meeting.place].cut == meeting.place

  // A wagon is parked just if it has met the end of its siding, or a wagon that's parked.
  claim (@wagons[meeting.place].stage == :parked)
    == if meeting.struck is some(struck) { old @wagons[struck].stage == :parked } else { true }

  // Two wagons that meet gently are coupled, and a bump couples nothing.
  claim if meeting.closing_speed <= coupling_limit and meeting.struck is some(struck) {
    @wagons[meeting.place].cut == @wagons[struck].cut
  }

  claim if meeting.closing_speed > coupling_limit {
    every place in 0..@wagons.size { @wagons[place].cut == old @wagons[place].cut }
  }

  claim stay_in_place(old @wagons, @wagons) and stay_coupled(old @wagons, @wagons)
  claim stay_parked(old @wagons, @wagons)

  // The cut behind is slowed, the one ahead is hurried, and no other is touched.
  claim every place, was in old @wagons {
    if was.cut == meeting.place {
      @wagons[place].speed <= was.speed and @wagons[place].cut <= was.cut
    } else if meeting.struck is some(struck) and was.cut == old @wagons[struck].cut {
      @wagons[place].speed >= was.speed and @wagons[place].cut == was.cut
    } else {
      @wagons[place] == was
    }
  }

  claim @meetings == old @meetings + [meeting]
  claim undoes_nothing(old @wagons, @wagons) and has_effect(meeting, old @wagons, @wagons)

  if meeting.struck is some(struck) and @wagons[struck].stage != :parked {
    @share_speed(meeting.place, struck)
  } else {
    @park(@wagons[meeting.place].cut)
  }

  if meeting.struck is some(struck) and not meeting.is_bump() {
    couple(edit @wagons, meeting.place, struck)
  }

  @meetings.push(meeting)
}

fn Yard.park(edit self, cut: Size) {
  claim @wagons.size == old @wagons.size
  claim every place, was in old @wagons {
    @wagons[place] == if was.cut == cut { Wagon { ..was, stage: :parked, speed: 0 } } else { was }
  }

  for edit wagon in @wagons {
    if wagon.cut != cut { continue }
    wagon.stage = :parked
    wagon.speed = 0
  }
}

fn Yard.share_speed(edit self, behind: Size, ahead: Size) {
  require behind < @wagons.size and ahead < @wagons.size
  claim @wagons.size == old @wagons.size
  claim every place, was in old @wagons {
    @wagons[place]
      == if was.cut == old @wagons[behind].cut or was.cut == old @wagons[ahead].cut {
        Wagon { ..was, stage: :rolling, speed: @wagons[place].speed }
      } else {
        was
      }
  }

  claim if old @wagons[behind].speed - old @wagons[ahead].speed <= coupling_limit {
    @wagons[behind].speed == @wagons[ahead].speed
  } else {
    @wagons[ahead].speed > strongest_drag
  }

  claim @wagons[behind].speed <= old @wagons[behind].speed
  claim @wagons[ahead].speed >= old @wagons[ahead].speed

  (rear_cut, front_cut) = (@wagons[behind].cut, @wagons[ahead].cut)
  (rear_speed, front_speed) = speeds_after(@body_of(behind), @body_of(ahead))
  for edit wagon in @wagons {
    if wagon.cut != rear_cut and wagon.cut != front_cut { continue }
    wagon.speed = if wagon.cut == front_cut { front_speed } else { rear_speed }

    // One that was still waiting loses its push, which would drive it into its own cut.
    wagon.stage = :rolling
  }
}

fn Yard.body_of(self, place: Size) -> Body {
  Body { tonnes: @tonnes_of(@wagons[place].cut), speed: @wagons[place].speed }
}

fn couple(edit wagons: List<Wagon>, behind: Size, ahead: Size) {
  require ahead < behind < wagons.size
  proved require cuts_are_whole(wagons)
  proved require wagons[behind].cut == behind and touches(wagons[behind], wagons[ahead])
  claim wagons.size == old wagons.size
  claim every place, was in old wagons {
    wagons[place]
      == if was.cut == behind { Wagon { ..was, cut: old wagons[ahead].cut } } else { was }
  }

  claim cuts_are_whole(wagons)

  (rear_cut, front_cut) = (wagons[behind].cut, wagons[ahead].cut)
  for edit wagon in wagons {
    if wagon.cut == rear_cut { wagon.cut = front_cut }
  }
}
