// Which shift each number stands for.
import ./overtime { overtime_shift }
import ./roster { Duty, nights, roster }

// Shifts are numbered in the order of play: the roster, the nights, and then overtime.
pub type ShiftNumber = Int where it >= 1

pub const hand_made = roster + nights

pub fn is_night(number: ShiftNumber) -> Bool { roster.size < number <= hand_made.size }

pub fn title_of(number: ShiftNumber) -> Text {
  if number <= hand_made.size {
    hand_made[number - 1].title
  } else {
    "Overtime {number - hand_made.size}"
  }
}

pub fn duty_for(number: ShiftNumber) -> Duty {
  if number <= hand_made.size { return hand_made[number - 1] }

  // Overtime is made up from the numbers that it had before there were nights, so that saved plans
  // are still for the same shifts.
  seed = number - nights.size
  Duty {
    title: title_of(number),
    brief: "The tide keeps bringing wagons. There's a three-star plan for these, since I tried it myself.",
    shift: overtime_shift(seed),
  }
}
