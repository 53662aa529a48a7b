// The yard counts in whole numbers, so that a plan plays out the same way on every device. Time
// passes in ticks of a tenth of a second, and speeds are in meters an hour. The unit of distance is
// how far a speed of 1 goes in a tick, so a wagon moves by adding its speed to its position.

pub const meter = 36_000
pub const kmh = 1000

// This is several times what any plan has been seen to reach. The proofs need some limit, since a
// wagon that went its own length in a tick could jump a switch.
pub const top_speed = 180 * kmh

pub type Speed = Int where 0 <= it <= top_speed

pub fn in_meters(distance: Int) -> F64 { F64(distance) / F64(meter) }

// This rounds up, so that a speed just over a limit never reads as the limit itself.
pub fn speed_text(speed: Int) -> Text { "{tenths_text(speed.ceil_div(kmh / 10))} km/h" }

// This rounds up, so that a small gap never reads as no gap.
pub fn distance_text(distance: Int) -> Text { "{tenths_text(distance.ceil_div(meter / 10))} m" }

fn tenths_text(tenths: Int) -> Text { "{tenths / 10}.{tenths % 10}" }

expect speed_text(6 * kmh) == "6.0 km/h"
expect speed_text(6 * kmh + 1) == "6.1 km/h"
expect distance_text(1) == "0.1 m"
expect distance_text(25 * meter / 2) == "12.5 m"
