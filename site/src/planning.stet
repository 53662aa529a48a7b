// The shift that's open, and the plan that the player is making for it.
import ./rules/aim { Aim, plan_from }
import ./rules/overtime { ShiftNumber, duty_for }
import ./rules/shift { hardest_push, softest_push }
import ./rules/tracks { Siding }
import ./saved

pub var number: ShiftNumber = saved.logbook.value.last_opened
pub live duty = duty_for(@number)
pub live shift = @duty.shift

pub var aims = saved.logbook.value.aims(@number, @shift)
pub live plan = plan_from(@aims)

// The place in the string of the wagon that the controls act on.
pub var selected: Size = 0
pub live aim = @aims[@selected]
pub live kind = @shift.arrivals[@selected]

pub fn open(chosen: ShiftNumber) {
  @number = chosen
  @aims = saved.logbook.value.aims(chosen, @shift)
  @selected = 0
  saved.logbook.change(book => book.last_opened = chosen)
}

pub fn select(place: Int) { @selected = place.floor_mod(@aims.size) }

pub fn select_unaimed() {
  @selected = @aims.find_where(other => other.siding is none) else return
}

pub fn set_aim(chosen: Aim) {
  if chosen == @aim { return }
  @aims[@selected] = chosen
  (shift_number, latest) = (@number, @aims)
  saved.logbook.change(book => book.record_aims(shift_number, latest))
}

pub fn set_siding(siding: Siding) { set_aim(Aim { ..@aim, siding }) }

pub fn set_push(push: Int) {
  set_aim(Aim { ..@aim, push: push.clamp(softest_push, hardest_push) })
}
