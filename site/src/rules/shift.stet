// A shift is one puzzle: the wagons that arrive, the trains that are ordered, and the weather.
import ./tracks { Siding }
import ./units { Speed, kmh, meter }

pub table Kind | label: Str   | is_loaded: Bool {
  coral        | "Coral"      | true
  kelp         | "Kelp"       | true
  ink          | "Ink"        | true
  pearls       | "Pearls"     | true
  van          | "Empty van"  | false
  cage         | "Empty cage" | false
}

pub fn list_text(wagons: [Kind]) -> Text {
  if wagons.is_empty() { "nothing" } else { wagons.map(kind => Text(kind.label)).join(", ") }
}

// `drag` is the speed that the wind takes from an empty wagon in each tick.
pub table Wind | label: Str        | drag: Int {
  calm         | "Still air"       | 0
  head_breeze  | "Headwind"        | 3
  head_gale    | "Strong headwind" | 6
  tail_breeze  | "Tailwind"        | -3
  tail_gale    | "Strong tailwind" | -6
}

pub fn Kind.tonnes(self) -> Int {
  if @is_loaded { 30 } else { 10 }
}

pub const strongest_drag = 38

// The speed that a wagon loses in each tick on level track.
pub fn Kind.drag(self, wind: Wind) -> Int {
  claim 0 < result <= strongest_drag

  if @is_loaded { 18 } else { 32 + wind.drag }
}

pub const nearest_end = 150 * meter
pub const buffer_stop = 245 * meter

pub type SidingEnd = Int where nearest_end <= it <= buffer_stop

// An engine waits with its coupling at `engine`, and wants `wagons`, listed from the engine back.
pub data Order { key siding: Siding, engine: SidingEnd, wagons: List<Kind> }

// No shift has more than eight wagons so far, but the proofs need some limit to what a cut weighs.
pub const longest_string = 24

pub const most_releases = 4

pub type ReleaseNumber = Int where 1 <= it <= most_releases

pub data Shift { wind: Wind, arrivals: List<Kind>, orders: List<Order>, booked: ReleaseNumber = 1 }
  where arrivals.size <= longest_string

pub fn Shift.order_on(self, siding: Siding) -> Order? {
  @orders.first_where(order => order.siding == siding)
}

pub fn have_own_sidings(orders: [Order]) -> Bool {
  claim result == every later in 0..orders.size {
    every earlier in 0..later { orders[earlier].siding != orders[later].siding }
  }

  for index, order in orders {
    if orders[..index].any(earlier => earlier.siding == order.siding) { return false }
  }

  true
}

// A siding ends at its engine, or at a buffer stop if it has no order.
pub fn Shift.end_of(self, siding: Siding) -> SidingEnd {
  @order_on(siding)?.engine else buffer_stop
}

// The yard's claims use `end_of` too, so they wouldn't notice a slip in it.
pub proof fn ends_at_its_own_engine(shift: Shift, siding: Siding) {
  claim if any order in shift.orders { order.siding == siding } {
    any order in shift.orders {
      order.siding == siding and order.engine == shift.end_of(siding)
    }
  } else {
    shift.end_of(siding) == buffer_stop
  }
}

// A push is the speed at which a wagon leaves the crest, in tenths of a km/h.
pub const softest_push = 40
pub const hardest_push = 260

pub type Push = Int where softest_push <= it <= hardest_push

pub fn push_speed(push: Push) -> Speed { push * kmh / 10 }

// What the player chooses for one wagon.
pub data Shove { siding: Siding, push: Push }

test "a siding ends at its own engine, or else at the buffer stop" {
  order = Order { siding: :c, engine: 180 * meter, wagons: [:ink] }
  shift = Shift { wind: :calm, arrivals: [:ink], orders: [order] }
  expect shift.end_of(:c) == 180 * meter
  expect shift.end_of(:d) == 245 * meter
}
