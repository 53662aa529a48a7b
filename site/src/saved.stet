// The logbook in the browser's storage. Its slot is private, so these are the only changes to it.
import storage
import ./rules/aim { Aim }
import ./rules/lineup { Lineup }
import ./rules/logbook { Bookmark, Entry, Logbook, Step }
import ./rules/overtime { ShiftNumber }
import ./rules/session { Session }

live slot = storage.slot("logbook", Logbook {})
pub live logbook = @slot.value

pub fn save_opening(number: ShiftNumber) { @slot.change(book => book.record_opening(number)) }

pub fn save_aim(at: Bookmark, lineup: Lineup, place: Size, aim: Aim) {
  @slot.change(book => book.record_aim(at, lineup, place, aim))
}

pub fn save_pull(at: Bookmark, step: Step) { @slot.change(book => book.record_pull(at, step)) }

pub fn restore_releases(number: ShiftNumber, was: Entry) {
  @slot.change(book => book.restore_releases(number, was))
}

pub fn save_stars(session: Session) { @slot.change(book => session.record_stars(edit book)) }
