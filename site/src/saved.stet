// The logbook in the browser's storage. A save writes only a note of what it has changed, so that
// it can't undo what another window is saving at the same moment.
import storage
import widgets/toasts
import ./rules/aim { Aim }
import ./rules/lineup { Lineup }
import ./rules/logbook { Bookmark, Logbook }
import ./rules/note { Note, key_prefix, plans_key }
import ./rules/numbering { ShiftNumber }
import ./rules/older_logbook { OlderLogbook }
import ./rules/plans { Plans }
import ./rules/session { Session }
import ./rules/tracks { Siding }

// Older games saved the whole logbook here. This one only reads it, and lays its notes over it.
live older = storage.slot("logbook", OlderLogbook())
live from_older_games = read_older()

var stored = Map.of(Storage.keys(:local).filter_map(read_note), note => (note.key(), note))

live other_windows = storage.watch(
  key_prefix,
  on.outside_change: read_again(Set.of(@stored.keys() + Storage.keys(:local)).keys()),
)

// The browser had no room for these. They're tried again with each save.
var unsaved = Map<Text, Note>()

// The unsaved notes come last, since each is newer than the stored one that has its key.
pub live logbook = with_notes(@from_older_games, @stored.values() + @unsaved.values())

fn read_older() -> Logbook { @older.value.to_logbook() }

fn with_notes(take book: Logbook, notes: [Note]) -> Logbook {
  var whole = book
  for note in notes { whole.take_in(note) }
  whole
}

pub fn save_opening(number: ShiftNumber) { save(Note.of_opening(number)) }

pub fn save_aim(at: Bookmark, lineup: Lineup, place: Size, aim: Aim) {
  change_plans(at.number, book => book.record_aim(at, lineup, place, aim))
}

pub fn save_pull(at: Bookmark, released: [Aim], siding: Siding) {
  change_plans(at.number, book => book.record_pull(at, released, siding))
}

pub fn restore_releases(number: ShiftNumber, was: Plans) {
  change_plans(number, book => book.restore_releases(number, was))
}

pub fn save_stars(session: Session) {
  var book = copy @logbook
  session.record_stars(edit book)
  if book.stars(session.number) > 0 { save(Note.of_stars(book, session.number)) }
}

fn change_plans(number: ShiftNumber, change: pure fn(edit Logbook)) {
  // A window that was frozen may have missed another's save.
  @older.read_again()
  read_again([plans_key(number)])

  var book = copy @logbook
  change(edit book)
  if book.plans(number) != @logbook.plans(number) { save(Note.of_plans(book, number)) }
}

fn read_note(key: Str) -> Note? {
  if not key.starts_with(key_prefix) { return none }
  Note.read(key, try Storage.get(:local, key))
}

fn read_again(keys: [Text]) {
  for key in keys {
    newest = read_note(key)
    if newest == @stored.get(key) { continue }
    if newest is some(note) { @stored[key] = note } else { _ = @stored.swap_remove(key) }

    // A note that's been waiting for room gives way to one that another window has saved since.
    _ = @unsaved.swap_remove(key)
  }
}

fn save(note: Note) {
  read_again(@unsaved.keys() + [note.key()])
  @unsaved[note.key()] = note
  for key, waiting in @unsaved {
    if not @stored.has(key) and Storage.get(:local, key) is some(unreadable) {
      _ = Storage.set(:local, "{key}.unread", unreadable)
    }

    if Storage.set(:local, key, waiting.encode()) {
      @stored[key] = waiting
      _ = @unsaved.swap_remove(key)
    }
  }

  if @unsaved.is_empty() { warn.stop() } else { warn() }
}

action warn() {
  skip if running

  text = "Your changes couldn't be saved on this device."
  _ = await toasts.show_with_button(text, "OK", kind: :error, duration: 0s)
}
