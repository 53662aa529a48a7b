// Which shift each number stands for.
import ./overtime { overtime_shift }
import ./roster { Duty, nights, roster }

// Shifts are numbered in the order of play: the roster, the nights, and then overtime.
pub type ShiftNumber = Int where it >= 1

pub const hand_made = roster + nights

pub fn is_night(number: ShiftNumber) -> Bool { roster.size < number <= hand_made.size }

// The number that a shift had before there were nights. It's still saved under that, and an
// overtime shift is still made up from it.
pub fn day_number(number: ShiftNumber) -> ShiftNumber {
  require not is_night(number)

  if number <= roster.size { number } else { number - nights.size }
}

pub fn number_of_day(day: ShiftNumber) -> ShiftNumber {
  if day <= roster.size { day } else { day + nights.size }
}

pub fn title_of(number: ShiftNumber) -> Text {
  if number <= hand_made.size {
    hand_made[number - 1].title
  } else {
    "Overtime {number - hand_made.size}"
  }
}

pub fn duty_for(number: ShiftNumber) -> Duty {
  if number <= hand_made.size { return hand_made[number - 1] }
  Duty {
    title: title_of(number),
    brief: "The tide keeps bringing wagons. There's a three-star plan for these, since I tried it myself.",
    shift: overtime_shift(day_number(number)),
  }
}
