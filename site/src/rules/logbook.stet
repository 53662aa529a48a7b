// What the browser keeps between visits: each shift's latest plan, and its best stars.
import json { Json }
import ./aim { Aim, blank_aims }
import ./overtime { ShiftNumber }
import ./report { Stars }
import ./roster { roster }
import ./shift { Shift }

pub data Entry is Json { stars: Stars = 0, aims: List<Aim> = [] }
pub data Logbook is Json { last_opened: ShiftNumber = 1, entries: Map<ShiftNumber, Entry> = Map() }

pub fn Logbook.stars(self, number: ShiftNumber) -> Stars { @entries.get(number)?.stars else 0 }

pub fn Logbook.aims(self, number: ShiftNumber, shift: Shift) -> List<Aim> {
  // Whatever was saved, there's one aim for each wagon.
  claim result.size == shift.arrivals.size

  if @entries.get(number) is some(entry) and entry.aims.size == shift.arrivals.size {
    return entry.aims
  }

  blank_aims(shift)
}

// The roster and the first overtime shift, then any others that have been tried, and the one after
// each that's been passed.
pub fn Logbook.shifts_on_offer(self) -> List<ShiftNumber> {
  var numbers = Set<ShiftNumber>()
  for number in 1..=roster.size + 1 { numbers.add(number) }
  for number, entry in @entries {
    numbers.add(number)
    if entry.stars > 0 { numbers.add(number + 1) }
  }

  numbers.keys().sorted()
}

pub spec fn keeps_plans(before: Logbook, after: Logbook) -> Bool {
  every number, entry in before.entries { after.entries.get(number)?.aims == entry.aims }
}

pub fn Logbook.record_stars(edit self, number: ShiftNumber, stars: Stars) {
  // A star that's been earned is never lost.
  claim @stars(number) == max(old @stars(number), stars)
  claim every other: ShiftNumber { other == number or @stars(other) == old @stars(other) }
  claim keeps_plans(old self, self)

  edit entry = @entries.get_or_insert(number, Entry {})
  entry.stars = max(entry.stars, stars)
}

pub fn Logbook.record_aim(edit self, number: ShiftNumber, shift: Shift, place: Size, aim: Aim) {
  require place < shift.arrivals.size

  // This wagon gets the aim, and no other wagon, plan or star is changed.
  claim every other, was in (old self).aims(number, shift) {
    @aims(number, shift)[other] == if other == place { aim } else { was }
  }

  claim every other: ShiftNumber {
    other == number or @entries.get(other) == (old @entries).get(other)
  }

  claim every other: ShiftNumber { @stars(other) == old @stars(other) }

  var aims = @aims(number, shift)
  aims[place] = aim
  @entries.get_or_insert(number, Entry {}).aims = aims
}
