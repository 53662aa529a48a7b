// What happens when a wagon runs into something.
import ./shift { longest_string, strongest_drag }
import ./units { Speed, kmh, top_speed }

pub const coupling_limit = 6 * kmh

// The wagon at `place` in the run's list ran into the one at `struck`, or into the end of its
// siding if that's none.
pub data Meeting { tick: Int, place: Size, struck: Size?, closing_speed: Int }

pub fn Meeting.is_bump(self) -> Bool { not is_gentle(@closing_speed) }

pub fn Meeting.damages(self, at: Size) -> Bool {
  claim result == (@closing_speed > 6 * kmh and (@place == at or @struck == at))

  @is_bump() and (@place == at or @struck == at)
}

pub fn is_gentle(closing_speed: Int) -> Bool { closing_speed <= coupling_limit }

pub type Tonnes = Int where 10 <= it <= 30 * longest_string

pub data Body { tonnes: Tonnes, speed: Speed }

// The speeds of the two bodies after they meet, with the one behind first. If they couple, they
// share their momentum. If they bump, they also spring apart at half of the closing speed.
pub fn speeds_after(behind: Body, ahead: Body) -> (Speed, Speed) {
  require behind.speed > ahead.speed
  claim never panics
  claim if is_gentle(behind.speed - ahead.speed) { result.0 == result.1 }
  claim result.0 <= result.1
  claim result.0 <= behind.speed and result.1 >= ahead.speed
  claim if not is_gentle(behind.speed - ahead.speed) { result.1 > strongest_drag }

  tonnes = behind.tonnes + ahead.tonnes
  shared = (behind.tonnes * behind.speed + ahead.tonnes * ahead.speed) / tonnes
  closing_speed = behind.speed - ahead.speed
  if is_gentle(closing_speed) { return (shared, shared) }

  // Nothing in the yard rolls backward, so a wagon that would rebound just stops.
  parting_speed = closing_speed / 2
  slowed = max(shared - parting_speed * ahead.tonnes / tonnes, 0)
  (slowed, min(shared + parting_speed * behind.tonnes / tonnes, top_speed))
}
