// The logbook is saved as notes, each under its own key. A browser has no lock on its storage, so a
// window may write over what another has just saved there, without having seen it.
import json { Json }
import ./numbering { ShiftNumber }
import ./plans { Plans }
import ./report { Stars }

pub const key_prefix = "logbook/"

pub type Note = opened(ShiftNumber) | planned(ShiftNumber, Plans) | earned(ShiftNumber, Stars)
pub Note is Json { is_saved = true }

pub fn plans_key(number: ShiftNumber) -> Text { "{key_prefix}plans/{number}" }

// Each count of stars has its own key, so that a worse run can't take the place of a better one.
pub fn Note.key(self) -> Text {
  match self {
    :opened(_) => "{key_prefix}opened"
    :planned(number, _) => plans_key(number)
    :earned(number, stars) => "{key_prefix}stars/{stars}/{number}"
  }
}

// No note is saved over any stars but the same ones, or over the plans of any shift but its own.
pub proof fn replaces_only_its_like(was: Note, now: Note) {
  require was.key() == now.key()
  claim if was is :earned(_, _) { now == was }
  claim if was is :planned(number, _) { now is :planned(same, _) and same == number }
}
