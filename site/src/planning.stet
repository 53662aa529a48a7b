// The shift that's open, and the plan that the player is making for it.
import ./rules/aim { Aim, blank_aims, plan_from }
import ./rules/overtime { ShiftNumber, duty_for }
import ./rules/shift { hardest_push, softest_push }
import ./rules/tracks { Siding }

pub var number: ShiftNumber = 1
pub live duty = duty_for(@number)
pub live shift = @duty.shift

pub var aims = blank_aims(@shift)
pub live plan = plan_from(@aims)

// The place in the string of the wagon that the controls act on.
pub var selected: Size = 0
pub live aim = @aims[@selected]
pub live kind = @shift.arrivals[@selected]

pub fn select(place: Int) { @selected = place.floor_mod(@aims.size) }

pub fn select_unaimed() {
  @selected = @aims.find_where(other => other.siding is none) else return
}

pub fn set_aim(chosen: Aim) { @aims[@selected] = chosen }

pub fn set_siding(siding: Siding) { set_aim(Aim { ..@aim, siding }) }

pub fn set_push(push: Int) {
  set_aim(Aim { ..@aim, push: push.clamp(softest_push, hardest_push) })
}
