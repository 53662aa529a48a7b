import ./samples { SoftPush }
import ./shift { Kind, Order, Push, SidingEnd, Wind }
import ./tracks { Siding }
import ./units { in_meters, kmh, meter }

fn yard_of(wagons: [(Kind, Siding, Push)], wind: Wind = :calm) -> Yard {
  engine_on_e = Order { siding: :e, engine: 200 * meter, wagons: [:ink] }
  shift = Shift { wind, arrivals: wagons.map(wagon => wagon.0), orders: [engine_on_e] }
  Yard(Lineup(shift), wagons.map(((_, siding, push)) => Shove { siding, push }))
}

fn at_rest(wagons: [(Kind, Siding, Push)], wind: Wind = :calm) -> Yard {
  var yard = yard_of(wagons, wind)
  while not yard.is_at_rest() { yard.advance() }
  yard
}

fn meters_rolled(kind: Kind, wind: Wind) -> F64 {
  in_meters(at_rest([(kind, :a, 120)], wind).wagons[0].nose)
}

// At 12 km/h a wagon has 5.56 J/kg, and the hill adds 6. A drag of 18 takes 0.05 J/kg a meter.
test "loaded wagons roll far, and only empty ones feel the wind" {
  expect (meters_rolled(:ink, each(Wind.all)) - 231.1).abs() < 1.0
  expect (meters_rolled(:van, :calm) - 130.0).abs() < 1.0
  expect (meters_rolled(:van, :head_gale) - 109.5).abs() < 1.0
  expect (meters_rolled(:van, :tail_gale) - 160.0).abs() < 1.0
}

test "gentle wagons couple up behind the engine" {
  yard = at_rest([(:ink, :e, 110), (:kelp, :e, 105)])
  expect yard.wagons.map(wagon => wagon.nose) == [200 * meter, 190 * meter]
  expect yard.wagons[0].cut == yard.wagons[1].cut
  expect yard.meetings.map(met => (met.place, met.struck)) == [(0, none), (1, some(0))]
  expect not yard.meetings.any(met => met.is_bump())
}

test "a hard meeting damages both wagons, and doesn't couple them" {
  yard = at_rest([(:ink, :e, 116), (:kelp, :e, 125)])
  expect yard.meetings.map(met => (met.damages(0), met.damages(1)))
    == [(false, false), (true, true)]
  expect yard.wagons[0].cut != yard.wagons[1].cut
}

test "a wagon that stopped short is nudged home by the next" {
  expect at_rest([(:van, :e, 173)]).wagons[0].nose < 199 * meter
  yard = at_rest([(:van, :e, 173), (:ink, :e, 108)])
  expect yard.wagons.map(wagon => wagon.nose) == [200 * meter, 190 * meter]
  expect not yard.meetings.any(met => met.is_bump())
}

test "a quick wagon follows a slow one through a held switch, and goes astray" {
  yard = at_rest([(:ink, :e, 60), (:van, :a, 230)])
  expect yard.wagons[1].is_astray()
}

test "the same wagons both arrive if the quick one goes first" {
  yard = at_rest([(:van, :a, 230), (:ink, :e, 60)])
  expect yard.wagons.map(wagon => wagon.track) == [:siding(:a), :siding(:e)]
}

test "a quick wagon can hit a slow one before their tracks divide" {
  var yard = yard_of([(:ink, :a, 40), (:van, :i, 260)])
  while yard.meetings.is_empty() { yard.advance() }
  expect yard.wagons[1].nose < Switch.one.toe + 12 * meter
  expect yard.meetings[0].closing_speed > 14 * kmh
}

test "wagons that are both going fast couple if they close slowly" {
  var yard = yard_of([(:ink, :e, 110), (:kelp, :e, 135)])
  while yard.meetings.is_empty() { yard.advance() }
  expect yard.wagons[0].cut == yard.wagons[1].cut and not yard.meetings[0].is_bump()
  expect yard.wagons[1].speed > 7 * kmh
}

// Each loses 18 m/h in the tick. The second is closing at only 4 km/h until the engine stops the
// first.
test "in a pile-up, a wagon meets the one ahead at the speed that's left after its own meeting" {
  start = yard_of([(:ink, :e, 100), (:kelp, :e, 100)])
  wagons = List.filled_by(2, place => Wagon {
    ..start.wagons[place],
    track: :siding(:e),
    stage: :rolling,
    nose: (200 - 10 * place) * meter - 1,
    speed: (3 + 4 * place) * kmh + 18,
  })

  var yard = Yard { ..start, wagons }
  yard.advance()
  expect yard.meetings == [
    Meeting { tick: 1, place: 0, struck: none, closing_speed: 3 * kmh },
    Meeting { tick: 1, place: 1, struck: 0, closing_speed: 7 * kmh },
  ]
}

test "wagons roll only forward, cuts hold together, and all come to rest" (
  wagons: [(Kind, Siding, Push); 5],
  wind: Wind,
) {
  expect_to_hold_together(yard_of(wagons, wind))
}

test "cuts hold together in a crowded yard, with an engine in every siding" (
  wagons: [(Kind, Siding, SoftPush); 8],
  engines: [SidingEnd; 9],
  wind: Wind,
) {
  orders = Siding.all.map(siding => Order { siding, engine: engines[Int(siding)], wagons: [] })
  shift = Shift { wind, arrivals: wagons.map(wagon => wagon.0), orders }
  expect_to_hold_together(
    Yard(Lineup(shift), wagons.map(((_, siding, push)) => Shove { siding, push }))
  )
}

// Eight of these reach back over the crest.
test "a wagon that runs into a queue before the crest rolls on with it, and gets no push" {
  wagons = List.filled(each(9, 11), (Kind.van, Siding.e, Push(40)))
  expect_to_hold_together(yard_of(wagons, :head_gale))
  yard = at_rest(wagons, :head_gale)
  expect yard.meetings.count(met => met.place == 8) == 1
  expect yard.wagons[8].stage == :rolling
}

fn expect_to_hold_together(take start: Yard) {
  var yard = start
  while not yard.is_at_rest() {
    before = copy yard.wagons
    yard.advance()
    expect yard.tick < 3000
    for place, wagon in yard.wagons {
      expect wagon.nose >= before[place].nose
      ahead = yard.wagons[..place].last_where(other => other.cut == wagon.cut) else continue
      expect wagon.nose == ahead.tail() and wagon.speed == ahead.speed
    }
  }
}
