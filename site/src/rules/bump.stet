// A bump as the report tells it, with both of its parties named.
import ./meeting { Meeting }
import ./shift { ReleaseNumber, Shift }
import ./tracks { Siding }
import ./wagon { Wagon, WagonNumber }

pub type Party = wagon(WagonNumber) | engine(Siding) | buffer_stop(Siding)

pub fn Party.text(self) -> Text {
  match self {
    :wagon(number) => "wagon {number}"
    :engine(siding) => "engine {siding.letter()}"
    :buffer_stop(siding) => "buffer stop {siding.letter()}"
  }
}

// `wagons` are as they stood at the meeting.
pub fn struck_in(meeting: Meeting, wagons: [Wagon], shift: Shift) -> Party {
  if meeting.struck is some(place) { return :wagon(wagons[place].number) }
  siding = wagons[meeting.wagon].track.first()
  if shift.order_on(siding) is none { :buffer_stop(siding) } else { :engine(siding) }
}

pub data Bump { release: ReleaseNumber, wagon: WagonNumber, struck: Party, closing_speed: Int }

pub fn Bump.damages(self, number: WagonNumber) -> Bool {
  @wagon == number or @struck == :wagon(number)
}
