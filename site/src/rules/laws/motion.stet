// How the wagons may change in a tick, or in one part of it.
import ../shift { Shift }
import ../wagon { Levers, Wagon, track_at, wagon_length }
import ./contact { is_at_the_end }
import ./layout { is_on_the_rails, touches }

// Nothing rolls backward, and no wagon is lost or changes its number or its load.
pub spec fn only_rolls_forward(before: [Wagon], after: [Wagon]) -> Bool {
  after.size == before.size and every place in 0..before.size {
    after[place].nose >= before[place].nose
      and after[place].kind == before[place].kind
      and after[place].number == before[place].number
  }
}

pub spec fn stay_coupled(before: [Wagon], after: [Wagon]) -> Bool {
  after.size == before.size and every one in 0..before.size {
    every other in 0..before.size {
      if before[one].cut == before[other].cut { after[one].cut == after[other].cut }
    }
  }
}

pub spec fn stay_parked(before: [Wagon], after: [Wagon]) -> Bool {
  after.size == before.size and every place in 0..before.size {
    if before[place].stage == :parked {
      after[place].stage == :parked and after[place].nose == before[place].nose
    }
  }
}

pub spec fn stay_in_place(before: [Wagon], after: [Wagon]) -> Bool {
  after.size == before.size and every place in 0..before.size {
    after[place] == Wagon {
      ..before[place],
      cut: after[place].cut,
      speed: after[place].speed,
      stage: after[place].stage,
    }
  }
}

// The wagon has gone no further than its speed takes it, and nothing else about it has changed.
pub spec fn has_rolled(before: Wagon, after: Wagon, levers: Levers) -> Bool {
  before.nose <= after.nose <= before.nose + before.speed
    and after
      == Wagon { ..before, nose: after.nose, track: track_at(after.nose, before.track, levers) }
}

// The wagon has gone just as far as its speed takes it, unless it has come up against something.
pub spec fn goes_its_speed(place: Size, before: [Wagon], after: [Wagon], shift: Shift) -> Bool {
  require place < before.size and place < after.size

  (wagon, reach) = (after[place], before[place].nose + before[place].speed)
  if wagon.nose >= reach { return wagon.nose == reach }
  is_at_the_end(wagon, shift) or any ahead in 0..place { touches(wagon, after[ahead]) }
}

// The wagon ahead holds any switch that's between the two, so the one behind takes the same branch.
pub proof fn follows_on(behind: Wagon, ahead: Wagon, levers: Levers, nose: Int) {
  require behind.is_on_its_track(), is_on_the_rails(ahead, levers), touches(behind, ahead)
  require nose <= ahead.nose
  claim track_at(nose, behind.track, levers)
    .leads_to(track_at(nose + wagon_length, ahead.track, levers))
}
