// How a siding's wagons are drawn back over the hill.
import ../rules/tracks { Switch }
import ../rules/units { in_meters }
import ../rules/wagon { Wagon, wagon_length }

// `wagons` are as they stood in the siding, furthest first, and have since been drawn `distance`
// back.
pub data PullMotion { wagons: List<Wagon>, distance: Size = 0 }

// They all move together, and each stops when it's at its place in the string, which closes any
// gaps.
pub fn PullMotion.nose_of(self, place: Size) -> Int {
  max(@wagons[place].nose - @distance, -place * wagon_length)
}

pub fn PullMotion.is_on(self, switch: Switch) -> Bool {
  for place, wagon in @wagons {
    nose = @nose_of(place)
    if nose > switch.toe and Wagon { ..wagon, nose }.stands_on(switch) { return true }
  }

  false
}

pub fn PullMotion.leading_meters(self) -> F64 { in_meters(@nose_of(0)) }

pub fn PullMotion.is_over(self) -> Bool { @nose_of(0) == 0 }
