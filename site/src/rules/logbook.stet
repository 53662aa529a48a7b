// What the browser keeps between visits: each shift's latest plan, and its best stars.
import json { Json }
import ./aim { Aim, blank_aims }
import ./overtime { ShiftNumber, day_number, hand_made, is_night, number_of_day }
import ./report { Stars }
import ./shift { Shift }

pub data Entry is Json { stars: Stars = 0, aims: List<Aim> = [] }

// `entries` and `last_opened` go by day number, as they did before there were nights. `last_night`
// is set while the last shift to be opened is a night.
pub data Logbook is Json {
  last_opened: ShiftNumber = 1,
  entries: Map<ShiftNumber, Entry> = Map(),
  last_night: ShiftNumber? = none,
  nights: Map<ShiftNumber, Entry> = Map(),
}

pub fn Logbook.entry(self, number: ShiftNumber) -> Entry {
  // What was saved for the eight day shifts and for overtime is still theirs.
  claim if number <= 8 { result == (@entries.get(number) else Entry {}) }
  claim if number > 12 { result == (@entries.get(number - 4) else Entry {}) }

  if is_night(number) { return @nights.get(number) else Entry {} }
  @entries.get(day_number(number)) else Entry {}
}

fn Logbook.set_entry(edit self, number: ShiftNumber, take entry: Entry) {
  claim @entry(number) == entry
  claim every other: ShiftNumber { other == number or @entry(other) == (old self).entry(other) }

  if is_night(number) { @nights[number] = entry } else { @entries[day_number(number)] = entry }
}

pub fn Logbook.open_shift(self) -> ShiftNumber { @last_night else number_of_day(@last_opened) }

pub fn Logbook.record_opening(edit self, number: ShiftNumber) {
  claim @open_shift() == number
  claim every other: ShiftNumber { @entry(other) == (old self).entry(other) }

  if is_night(number) {
    @last_night = number
  } else {
    @last_night = none
    @last_opened = day_number(number)
  }
}

pub fn Logbook.stars(self, number: ShiftNumber) -> Stars { @entry(number).stars }

pub fn Logbook.aims(self, number: ShiftNumber, shift: Shift) -> List<Aim> {
  // Whatever was saved, there's one aim for each wagon.
  claim result.size == shift.arrivals.size

  entry = @entry(number)
  if entry.aims.size == shift.arrivals.size { return entry.aims }
  blank_aims(shift)
}

// The hand-made shifts and the first of overtime, then any others that have been tried, and the one
// after each that's been passed.
pub fn Logbook.shifts_on_offer(self) -> List<ShiftNumber> {
  var numbers = Set<ShiftNumber>()
  for number in 1..=hand_made.size + 1 { numbers.add(number) }
  for day, entry in @entries {
    number = number_of_day(day)
    numbers.add(number)
    if entry.stars > 0 { numbers.add(number + 1) }
  }

  numbers.keys().sorted()
}

pub spec fn keeps_plans(before: Logbook, after: Logbook) -> Bool {
  every number: ShiftNumber {
    after.entry(number) == Entry { ..before.entry(number), stars: after.stars(number) }
  }
}

pub fn Logbook.record_stars(edit self, number: ShiftNumber, stars: Stars) {
  // A star that's been earned is never lost.
  claim @stars(number) == max(old @stars(number), stars)
  claim every other: ShiftNumber { other == number or @stars(other) == old @stars(other) }
  claim keeps_plans(old self, self)

  @set_entry(number, Entry { ..@entry(number), stars: max(@stars(number), stars) })
}

pub fn Logbook.record_aim(edit self, number: ShiftNumber, shift: Shift, place: Size, aim: Aim) {
  require place < shift.arrivals.size

  // This wagon gets the aim, and no other wagon, plan or star is changed.
  claim every other, was in (old self).aims(number, shift) {
    @aims(number, shift)[other] == if other == place { aim } else { was }
  }

  claim every other: ShiftNumber { other == number or @entry(other) == (old self).entry(other) }

  claim every other: ShiftNumber { @stars(other) == old @stars(other) }

  var aims = @aims(number, shift)
  aims[place] = aim
  @set_entry(number, Entry { ..@entry(number), aims })
}
