// Why every run ends.
//
// A wagon can only roll so far, be parked once, and join a cut that has a lower number. In a tick
// when none of that happens, either everything has stopped, or a bump has passed the motion on to a
// wagon that's nearer the front of the string.
import ../meeting { Meeting }
import ../shift { Shift, buffer_stop, strongest_drag }
import ../wagon { Wagon }
import ./contact { is_at_the_end }
import ./layout { touches }
import ./motion { goes_its_speed, stay_in_place }

pub spec fn work_left(wagon: Wagon) -> Int {
  buffer_stop - wagon.nose + wagon.cut + Int(wagon.stage != :parked)
}

pub spec fn all_work_left(wagons: [Wagon]) -> Int {
  claim result >= 0

  wagons.sum(work_left)
}

// The place of the first wagon that's sure to be moving in the next tick, or else the end.
pub spec fn first_brisk(wagons: [Wagon]) -> Int {
  claim 0 <= result <= wagons.size

  wagons.find_where(wagon => wagon.speed > strongest_drag) else wagons.size
}

pub spec fn undoes_nothing(before: [Wagon], after: [Wagon]) -> Bool {
  after.size == before.size
    and every place in 0..before.size { work_left(after[place]) <= work_left(before[place]) }
}

// A meeting parks or couples its wagon, or else sets the one that it struck going.
pub spec fn has_effect(meeting: Meeting, before: [Wagon], after: [Wagon]) -> Bool {
  meeting.place < before.size
    and after.size == before.size
    and (work_left(after[meeting.place]) < work_left(before[meeting.place])
      or (meeting.struck is some(struck)
        and struck < meeting.place
        and after[struck].speed > strongest_drag))
}

pub spec fn makes_progress(before: [Wagon], after: [Wagon]) -> Bool {
  all_work_left(after) < all_work_left(before)
    or (all_work_left(after) == all_work_left(before)
      and (first_brisk(after) < first_brisk(before) or every wagon in after { wagon.speed == 0 }))
}

pub proof fn work_adds_up(before: [Wagon], after: [Wagon]) {
  require undoes_nothing(before, after)
  claim all_work_left(after) <= all_work_left(before)
  claim every place in 0..before.size {
    if work_left(after[place]) < work_left(before[place]) {
      all_work_left(after) < all_work_left(before)
    }
  }

  if before.size > 0 {
    work_adds_up(before[..before.size - 1], after[..after.size - 1])
  }
}

// Only speeds have changed, and none has dropped by more than the strongest drag.
pub spec fn are_accelerated(before: [Wagon], after: [Wagon]) -> Bool {
  stay_in_place(before, after) and undoes_nothing(before, after) and every place in 0..before.size {
    after[place].cut == before[place].cut
      and after[place].speed >= min(before[place].speed - strongest_drag, 1)
  }
}

pub spec fn go_their_speeds(before: [Wagon], after: [Wagon], shift: Shift) -> Bool {
  after.size == before.size and every place in 0..before.size {
    after[place].speed == before[place].speed
      and after[place].cut == before[place].cut
      and after[place].stage == before[place].stage
      and goes_its_speed(place, before, after, shift)
  }
}

// Something has come of each wagon's being held up, and if none was moving, none has started.
pub spec fn clears_the_way(before: [Wagon], after: [Wagon], shift: Shift) -> Bool {
  after.size == before.size
    and (if every wagon in before { wagon.speed == 0 } {
      every wagon in after { wagon.speed == 0 }
    })
    and every place in 0..before.size {
      if before[place].speed > 0 and work_left(after[place]) >= work_left(before[place]) {
        not is_at_the_end(before[place], shift) and every ahead in 0..place {
          if touches(before[place], before[ahead]) and before[ahead].speed == 0 {
            after[ahead].speed > strongest_drag
          }
        }
      }
    }
}

// The first wagon that's moving either gets further, or meets something that stands still.
pub proof fn tick_makes_progress(
  before: [Wagon],
  moving: [Wagon],
  rolled: [Wagon],
  after: [Wagon],
  shift: Shift,
) {
  require are_accelerated(before, moving),
    go_their_speeds(moving, rolled, shift),
    undoes_nothing(moving, rolled)
  require undoes_nothing(rolled, after), clears_the_way(rolled, after, shift)
  claim makes_progress(before, after)

  work_adds_up(before, after)
  if moving.find_where(wagon => wagon.speed > 0) is some(first) {
    // A brisk wagon is still moving, so none was further forward than this one.
    prove first <= first_brisk(before)
    prove goes_its_speed(first, moving, rolled, shift)

    // It has rolled, parked or coupled, or else has made one that's further forward brisk.
    prove work_left(after[first]) < work_left(before[first])
      or any ahead in 0..first { after[ahead].speed > strongest_drag }
  }
}
