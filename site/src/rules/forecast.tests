import ./samples { run_of }
import ./shift { Order, SidingEnd }
import ./units { meter }

test "a lone wagon couples just if its engine is in the gentle stretch" (
  kind: Kind,
  push: Push,
  wind: Wind,
) {
  forecast = Forecast(kind, push, wind)
  for position in [
    forecast.gentle_from - 1,
    forecast.gentle_from,
    forecast.stop,
    forecast.stop + 1,
  ] {
    engine = SidingEnd.of(position) else continue
    run = run_of([(kind, :g, push)], [Order { siding: :g, engine, wagons: [kind] }], wind)
    expect run.meetings.any(met => not met.is_bump())
      == (forecast.gentle_from <= engine <= forecast.stop)
  }
}

test "some push reaches every engine gently" (kind: Kind, wind: Wind, engine: SidingEnd) {
  forecast = Forecast(kind, push_toward(engine, kind, wind), wind)
  expect forecast.gentle_from < engine < forecast.stop
}

test "the wind carries an empty wagon as far as it's said to" {
  wind = each(Wind.all)
  promised = Forecast(:cage, 180).stop * (100 + carry_percent(wind)) / 100
  expect (Forecast(:cage, 180, wind).stop - promised).abs() < 2 * meter
}
