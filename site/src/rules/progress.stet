// Why every run ends. This is for proofs, and none of it runs.
//
// A wagon can only roll so far, be parked once, and join a cut that has a lower number. In a tick
// when none of that happens, either everything has stopped, or a bump has passed the motion on to a
// wagon that's nearer the front of the string.
import ./meeting { Meeting }
import ./shift { buffer_stop, strongest_drag }
import ./wagon { Wagon }

pub spec fn work_left(wagon: Wagon) -> Int {
  buffer_stop - wagon.nose + wagon.cut + Int(wagon.stage != :parked)
}

pub spec fn all_work_left(wagons: [Wagon]) -> Int {
  claim result >= 0

  wagons.sum(work_left)
}

// The place of the first wagon that's sure to be moving in the next tick, or else the end.
pub spec fn first_brisk(wagons: [Wagon]) -> Int {
  claim 0 <= result <= wagons.size

  wagons.find_where(wagon => wagon.speed > strongest_drag) else wagons.size
}

pub spec fn undoes_nothing(before: [Wagon], after: [Wagon]) -> Bool {
  after.size == before.size
    and every place in 0..before.size { work_left(after[place]) <= work_left(before[place]) }
}

// A meeting parks or couples its wagon, or else sets the one that it struck going.
pub spec fn has_effect(meeting: Meeting, before: [Wagon], after: [Wagon]) -> Bool {
  meeting.wagon < before.size
    and after.size == before.size
    and (work_left(after[meeting.wagon]) < work_left(before[meeting.wagon])
      or (meeting.struck is some(struck)
        and struck < meeting.wagon
        and after[struck].speed > strongest_drag))
}

pub spec fn makes_progress(before: [Wagon], after: [Wagon]) -> Bool {
  all_work_left(after) < all_work_left(before)
    or (all_work_left(after) == all_work_left(before)
      and (first_brisk(after) < first_brisk(before) or every wagon in after { wagon.speed == 0 }))
}

pub proof fn work_adds_up(before: [Wagon], after: [Wagon]) {
  require undoes_nothing(before, after)
  claim all_work_left(after) <= all_work_left(before)
  claim every place in 0..before.size {
    if work_left(after[place]) < work_left(before[place]) {
      all_work_left(after) < all_work_left(before)
    }
  }

  if before.size > 0 {
    work_adds_up(before[..before.size - 1], after[..after.size - 1])
  }
}
