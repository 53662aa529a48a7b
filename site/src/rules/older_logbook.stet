// The logbook as older games saved it, all under one key. It's still read, but never written.
import json { Json }
import ./aim { Aim }
import ./logbook { Logbook }
import ./numbering { ShiftNumber, is_night }
import ./plans { Kept, Later, Plans }
import ./report { Stars }
import ./roster { nights, roster }

// `entries` and `last_opened` go by the number that a shift had before there were nights.
// `last_night` is set if the last shift to be opened was a night.
pub type OlderLogbook {
  last_opened: ShiftNumber = 1,
  entries: Map<ShiftNumber, OlderEntry> = Map(),
  last_night: ShiftNumber? = none,
  nights: Map<ShiftNumber, OlderEntry> = Map(),
}

pub OlderLogbook is Json

// The oldest games had no `later` or `aside`. A note's Plans can't stand in here, since it has to
// have both.
data OlderEntry is Json {
  stars: Stars = 0,
  aims: List<Aim> = [],
  later: List<Later> = [],
  aside: List<Kept> = [],
}

pub fn OlderLogbook.new() -> OlderLogbook { OlderLogbook {} }

const highest_number = Int.max_value() - nights.size

// The nights were put in before overtime, which moved each overtime shift along.
fn number_today(was: ShiftNumber) -> ShiftNumber {
  if was <= roster.size { was } else { was + nights.size }
}

spec fn has_entry(book: Logbook, number: ShiftNumber, saved: OlderEntry?) -> Bool {
  entry = saved else OlderEntry {}
  book.stars(number) == entry.stars
    and book.plans(number) == Plans { aims: entry.aims, later: entry.later, aside: entry.aside }
}

pub fn OlderLogbook.to_logbook(self) -> Logbook {
  // What was saved for the eight day shifts, the four nights and overtime is still theirs.
  claim every number: ShiftNumber {
    if number <= 8 {
      has_entry(result, number, @entries.get(number))
    } else if number <= 12 {
      has_entry(result, number, @nights.get(number))
    } else {
      has_entry(result, number, @entries.get(number - 4))
    }
  }

  var book = Logbook()
  book.record_opening(@last_night else number_today(@last_opened))
  for was, entry in @entries {
    invariant every number: ShiftNumber {
      day = if number <= 8 { number } else { number - 4 }
      has_entry(
        book,
        number,
        if 8 < number <= 12 or _rest.has(day) { none } else { @entries.get(day) },
      )
    }

    // Only an edit by hand has a number so high that no shift is left for it.
    if was <= highest_number { add_entry(edit book, number_today(was), entry) }
  }

  for night, entry in @nights {
    invariant every number: ShiftNumber {
      if 8 < number <= 12 {
        has_entry(book, number, if _rest.has(number) { none } else { @nights.get(number) })
      } else {
        has_entry(book, number, @entries.get(if number <= 8 { number } else { number - 4 }))
      }
    }

    if is_night(night) { add_entry(edit book, night, entry) }
  }

  book
}

fn add_entry(edit book: Logbook, number: ShiftNumber, entry: OlderEntry) {
  book.record_stars(number, entry.stars)
  book.record_plans(number, Plans { aims: entry.aims, later: entry.later, aside: entry.aside })
}
