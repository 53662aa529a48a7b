// A run is the record of one release of the string, worked out in full before it's shown.
import ./laws/contact { couplings_are_logged, is_a_contact }
import ./laws/layout { can_stand, cuts_are_whole, is_on_the_rails, keep_clear }
import ./laws/motion { only_rolls_forward, stay_coupled }
import ./laws/progress { all_work_left, first_brisk }
import ./laws/strays { strays_were_held }
import ./lineup { Lineup }
import ./meeting { Meeting }
import ./shift { Shove }
import ./tracks { Switch }
import ./wagon { Levers, Wagon }
import ./yard { Yard }

pub data Frame { wagons: List<Wagon>, levers: Levers }

// The wagon at `place` in the run's list took the wrong branch, because the one at `blocker` still
// stood on the switch.
pub data Stray { tick: Int, place: Size, switch: Switch, blocker: Size }

// There's a frame for each tick, from the release until everything is at rest.
pub type Run {
  pub readonly lineup: Lineup,
  pub readonly frames: List<Frame>,
  pub readonly meetings: List<Meeting>,
  pub readonly strays: List<Stray>,
  last_yard: ProofOnly<Yard>,
}
  claim @frames.size > 0
  claim every frame in @frames { keep_clear(frame.wagons) and cuts_are_whole(frame.wagons) }
  claim every frame in @frames {
    every wagon in frame.wagons { is_on_the_rails(wagon, frame.levers) }
  }
  claim every tick in 1..@frames.size { holds_switches(@frames[tick - 1], @frames[tick]) }
  claim every tick in 1..@frames.size {
    only_rolls_forward(@frames[tick - 1].wagons, @frames[tick].wagons)
  }
  claim every tick in 1..@frames.size {
    stay_coupled(@frames[tick - 1].wagons, @frames[tick].wagons)
  }
  claim every tick in 1..@frames.size {
    strays_were_held(@frames[tick - 1].wagons, @frames[tick].wagons)
  }
  // The log is all that the yard logged, so nothing has been left out of it since.
  claim @meetings == @last_yard.meetings and @last_yard.tick == @frames.size - 1
  claim @last_yard.wagons == @frames[@frames.size - 1].wagons
  // Each meeting in the log can be seen in its tick's frame, and only the gentle ones have coupled.
  claim every met in @meetings {
    0 < met.tick < @frames.size and is_a_contact(met, @frames[met.tick].wagons, @lineup.shift)
  }
  claim couplings_are_logged(@frames[@frames.size - 1].wagons, @meetings, @lineup.standing)
  // It ends with the same wagons, in a yard from which the next release can start.
  claim can_stand(@last_yard.wagons, @frames[@frames.size - 1].levers, @lineup.shift)
  claim @last_yard.wagons.map(wagon => wagon.number)
    == @lineup.standing.map(wagon => wagon.number) + @lineup.string

// A switch never moves while a wagon stands on it.
spec fn holds_switches(before: Frame, after: Frame) -> Bool {
  every switch: Switch {
    if any wagon in before.wagons { wagon.covers(switch) } {
      after.levers[Int(switch)] == before.levers[Int(switch)]
    }
  }
}

pub fn Run.new(lineup: Lineup, plan: [Shove]) -> Run {
  require plan.size == lineup.string.size
  claim never panics
  claim terminates

  // It begins with the yard as it was left, and this string and plan. It ends with all at rest.
  spec first = result.frames[0]
  claim result.lineup == lineup and first.levers == lineup.levers
  claim first.wagons.size == lineup.standing.size + plan.size
  claim every place, wagon in lineup.standing { first.wagons[place] == wagon }
  claim every place, wagon in first.wagons[lineup.standing.size..] {
    wagon.number == lineup.string[place]
      and wagon.kind == lineup.shift.arrivals[place]
      and wagon.shove == plan[place]
      and wagon.cut == lineup.standing.size + place
  }

  claim every wagon in result.wagons_at_rest() { wagon.speed == 0 }

  var yard = Yard(lineup, plan)
  var frames: List<Frame> = [Frame { wagons: yard.wagons, levers: yard.levers }]
  while not yard.is_at_rest() {
    decreases (all_work_left(yard.wagons), Int(not yard.is_at_rest()), first_brisk(yard.wagons))
    invariant frames.last() == Frame { wagons: yard.wagons, levers: yard.levers }
    invariant every frame in frames {
      frame.wagons.size == yard.wagons.size
        and every wagon in frame.wagons { wagon.is_on_its_track() }
    }

    invariant yard.tick == frames.size - 1 and yard.shift == lineup.shift
    invariant every met in yard.meetings {
      0 < met.tick < frames.size and is_a_contact(met, frames[met.tick].wagons, lineup.shift)
    }

    yard.advance()
    frames.push(Frame { wagons: yard.wagons, levers: yard.levers })
  }

  var strays = List<Stray>()
  for place, wagon in frames[0].wagons {
    if wagon.is_astray() { continue }  // It strayed in an earlier release.
    if stray_of(place, frames) is some(stray) { strays.push(stray) }
  }

  Run { lineup, frames, meetings: yard.meetings, strays, last_yard: proof_only(yard) }
}

pub fn Run.last_tick(self) -> Size { @frames.size - 1 }

pub fn Run.wagons_at_rest(self) -> [Wagon] { @frames[@last_tick()].wagons }
pub fn Run.levers_at_rest(self) -> Levers { @frames[@last_tick()].levers }

fn stray_of(place: Size, frames: [Frame]) -> Stray? {
  proved require every frame in frames {
    place < frame.wagons.size and every wagon in frame.wagons { wagon.is_on_its_track() }
  }

  proved require frames.size > 0 and not frames[0].wagons[place].is_astray()
  proved require every tick in 1..frames.size {
    strays_were_held(frames[tick - 1].wagons, frames[tick].wagons)
  }

  claim never panics

  tick = try frames.find_where(frame => frame.wagons[place].is_astray())
  before = frames[tick - 1].wagons
  :approach(switch) = before[place].track else panic("a wagon only goes astray at a switch")
  prove any wagon in before { wagon.covers(switch) }
  blocker = before.find_last_where(wagon => wagon.stands_on(switch))
    else panic("the octopus sets every switch that's free")
  Stray { tick, place, switch, blocker }
}
