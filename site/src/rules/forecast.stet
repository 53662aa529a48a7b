// How a wagon would roll if it had the yard to itself, and the track never ended.
import ./meeting { is_gentle }
import ./shift { Kind, Push, Wind, hardest_push, push_speed, softest_push }
import ./wagon { acceleration_of }

// From `gentle_from` until it stops, the wagon is slow enough to couple to one that stands still.
pub data Forecast { gentle_from: Int, stop: Int }

pub fn Forecast.new(kind: Kind, push: Push, wind: Wind = :calm) -> Forecast {
  var speed: Int = push_speed(push)
  var nose = 0, gentle_from = 0
  while speed > 0 {
    speed = max(speed + acceleration_of(kind, nose, wind), 0)
    nose += speed
    if not is_gentle(speed) { gentle_from = nose + 1 }
  }

  Forecast { gentle_from, stop: nose }
}

pub fn Forecast.middle(self) -> Int { (@gentle_from + @stop) / 2 }

// The softest push that takes the middle of the gentle stretch as far as `target`.
pub fn push_toward(target: Int, kind: Kind, wind: Wind = :calm) -> Push {
  var low = softest_push, high = hardest_push
  while low < high {
    push = (low + high) / 2
    if Forecast(kind, push, wind).middle() < target { low = push + 1 } else { high = push }
  }

  low
}

// How much further an empty wagon rolls than in still air, in percent. A headwind's is negative.
pub fn carry_percent(wind: Wind) -> Int {
  ratio = F64(Kind.van.drag(:calm)) / F64(Kind.van.drag(wind))
  ((ratio - 1.0) * 100.0).round().to_int_clamped(-100, 100)
}
