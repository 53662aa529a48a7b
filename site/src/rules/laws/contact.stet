// What the log of meetings has to say about the wagons.
import ./layout { touches }
import ../meeting { Meeting }
import ../shift { Shift }
import ../units { kmh }
import ../wagon { Wagon }

pub spec fn is_at_the_end(wagon: Wagon, shift: Shift) -> Bool {
  wagon.track is :siding(siding) and wagon.nose == shift.end_of(siding)
}

// The wagon is against what it's said to have struck.
pub spec fn is_a_contact(meeting: Meeting, wagons: [Wagon], shift: Shift) -> Bool {
  meeting.place < wagons.size and match meeting.struck {
    some(struck) => struck < meeting.place and touches(wagons[meeting.place], wagons[struck])
    none => is_at_the_end(wagons[meeting.place], shift)
  }
}

// The wagon was going faster than what it struck, by just the closing speed.
pub spec fn has_true_speed(meeting: Meeting, wagons: [Wagon]) -> Bool {
  meeting.place < wagons.size and meeting.closing_speed > 0 and match meeting.struck {
    some(struck) => struck < wagons.size
      and meeting.closing_speed == wagons[meeting.place].speed - wagons[struck].speed
    none => meeting.closing_speed == wagons[meeting.place].speed
  }
}

// In what follows, `logged` is one tick's meetings. In that tick the wagons rolled at the speeds in
// `moving`, and reached the positions in `placed`.

// If this wagon has come up against something slower, they've met.
pub spec fn is_noticed(
  place: Size,
  logged: [Meeting],
  moving: [Wagon],
  placed: [Wagon],
  shift: Shift,
) -> Bool {
  require place < moving.size and placed.size == moving.size

  (if is_at_the_end(placed[place], shift) and moving[place].speed > 0 {
    any meeting in logged { meeting.place == place and meeting.struck is none }
  })
    and every ahead in 0..moving.size {
      if touches(placed[place], placed[ahead]) and moving[place].speed > moving[ahead].speed {
        any meeting in logged { meeting.place == place and meeting.struck == ahead }
      }
    }
}

// The meeting happened, and at that speed. In a pile-up, the cut ahead has just been slowed by a
// meeting of its own, so it's struck that much harder.
pub spec fn is_real(
  meeting: Meeting,
  logged: [Meeting],
  moving: [Wagon],
  placed: [Wagon],
  shift: Shift,
) -> Bool {
  require placed.size == moving.size

  if not is_a_contact(meeting, placed, shift) or meeting.closing_speed <= 0 { return false }
  if has_true_speed(meeting, moving) { return true }
  struck = meeting.struck else return false
  speed = moving[meeting.place].speed
  (any earlier in logged { earlier.place == moving[struck].cut })
    and speed - moving[struck].speed < meeting.closing_speed <= speed
}

// A wagon is coupled to one ahead of it just if it has met that one at up to 6 km/h, or was
// already coupled as it stood in the yard.
pub spec fn couplings_are_logged(wagons: [Wagon], meetings: [Meeting], standing: [Wagon]) -> Bool {
  (every meeting in meetings {
    if meeting.closing_speed <= 6 * kmh and meeting.struck is some(struck) {
      struck < meeting.place < wagons.size
        and wagons[meeting.place].cut == wagons[struck].cut
        and touches(wagons[meeting.place], wagons[struck])
    }
  })
    and every place in 0..wagons.size {
      if wagons[place].cut != place and (place >= standing.size or standing[place].cut == place) {
        any meeting in meetings {
          meeting.place == place and meeting.closing_speed <= 6 * kmh and meeting.struck is not none
        }
      }
    }
}
