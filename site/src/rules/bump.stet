// A bump as the report tells it, with both of its parties named.
import ./meeting { Meeting }
import ./run { Run }
import ./shift { ReleaseNumber, Shift }
import ./tracks { Siding }
import ./wagon { Wagon, WagonNumber }

pub type Party = wagon(WagonNumber) | engine(Siding) | buffer_stop(Siding)

pub fn Party.text(self) -> Text {
  match self {
    :wagon(number) => "wagon {number}"
    :engine(siding) => "engine {siding.letter()}"
    :buffer_stop(siding) => "buffer stop {siding.letter()}"
  }
}

// `wagons` are as they stood at the meeting.
pub fn struck_in(meeting: Meeting, wagons: [Wagon], shift: Shift) -> Party {
  if meeting.struck is some(place) { return :wagon(wagons[place].number) }
  siding = wagons[meeting.place].track.first()
  if shift.order_on(siding) is none { :buffer_stop(siding) } else { :engine(siding) }
}

// The wagon of the string whose push led to a meeting. A wagon that was standing moves only when it
// or one that's coupled behind it is struck, so this follows those meetings back.
pub fn driver_of(meeting: Meeting, run: Run) -> WagonNumber {
  var cause = meeting
  for earlier in reverse run.meetings {
    if cause.place >= run.lineup.standing.size { break }

    // The meetings of one tick are settled from the front.
    if (earlier.tick, earlier.place) >= (cause.tick, cause.place) { continue }
    struck = earlier.struck else continue
    wagons = run.frames[earlier.tick].wagons
    if struck >= cause.place and wagons[struck].cut == wagons[cause.place].cut { cause = earlier }
  }

  run.frames[cause.tick].wagons[cause.place].number
}

// `driver` is `wagon` itself, unless that began the release standing and was driven on.
pub data Bump {
  release: ReleaseNumber,
  wagon: WagonNumber,
  driver: WagonNumber,
  struck: Party,
  closing_speed: Int,
}

pub fn Bump.damages(self, number: WagonNumber) -> Bool {
  @wagon == number or @struck == :wagon(number)
}
