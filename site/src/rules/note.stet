// The logbook is saved as notes, each under its own key. A browser has no lock on its storage, so a
// window may write over what another has just saved there, without having seen it.
import json { Json }
import ./logbook { Logbook }
import ./numbering { ShiftNumber }
import ./plans { Plans }
import ./report { Stars }

pub const key_prefix = "logbook/"

pub type Fact = opened(ShiftNumber) | planned(ShiftNumber, Plans) | earned(ShiftNumber, Stars)
pub Fact is Json { is_saved = true }

// No other file can build a note, so none can make up stars to save or to take in. The claims in
// app.stet limit where a logbook gets its stars, and who may call `read`.
pub type Note { pub readonly fact: Fact }

pub fn Note.of_opening(number: ShiftNumber) -> Note { Note { fact: :opened(number) } }

pub fn Note.of_plans(book: Logbook, number: ShiftNumber) -> Note {
  Note { fact: :planned(number, book.plans(number)) }
}

pub fn Note.of_stars(book: Logbook, number: ShiftNumber) -> Note {
  claim result.fact == :earned(number, book.stars(number))

  Note { fact: :earned(number, book.stars(number)) }
}

// The note that's stored under this key, unless the text is unreadable or belongs under another.
pub fn Note.read(key: Str, stored: Str) -> Note? {
  note = Note { fact: try json.try_decode<Fact>(stored) }
  if note.key() == key { note } else { none }
}

pub fn Note.encode(self) -> Text { json.encode(@fact) }

pub fn plans_key(number: ShiftNumber) -> Text { "{key_prefix}plans/{number}" }

// Each count of stars has its own key, so that a worse run can't take the place of a better one.
pub fn Note.key(self) -> Text {
  match @fact {
    :opened(_) => "{key_prefix}opened"
    :planned(number, _) => plans_key(number)
    :earned(number, stars) => "{key_prefix}stars/{stars}/{number}"
  }
}

// No note is saved over any stars but the same ones, or over the plans of any shift but its own.
pub proof fn replaces_only_its_like(was: Note, now: Note) {
  require was.key() == now.key()
  claim if was.fact is :earned(_, _) { now == was }
  claim if was.fact is :planned(number, _) { now.fact is :planned(same, _) and same == number }
}
