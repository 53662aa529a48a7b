import ./roster { roster }

test "an overtime shift is a full one, and can be done for three stars" {
  solved = invent(each(9..60))
  expect solved.shift.arrivals.size >= 6 and solved.shift.orders.size >= 3
  expect solved.shift.orders.all(order => 1 <= order.wagons.size <= 3)
  expect Report(Run(Lineup(solved.shift), solved.plan)).stars() == 3
}

// The checksum was taken before there were pulls. If it changes, then so have players' saved runs.
test "a plan for one release runs and scores as it always has" {
  set_time_limit(120s)
  var rng = random.new(1)
  var checksum = 0
  for shift in roster.map(duty => duty.shift) + [invent(9).shift, invent(10).shift] {
    for _ in 0..30 {
      plan = shift.arrivals.map(kind => Shove {
        siding: shift.orders.first_where(order => order.wagons.has(kind))?.siding else :a,
        push: rng.between(40, if kind.is_loaded { 140 } else { 220 }),
      })

      run = Run(Lineup(shift), plan)
      report = Report(run)
      var parts: List<Int> = [report.stars(), report.departures(), report.gap_count()]
      parts += report.trains.map(train => Int(train.bumps.size))
      parts += run.wagons_at_rest().map(wagon => Int(wagon.nose))
      parts += run.meetings.map(met => met.closing_speed) + run.strays.map(stray => stray.tick)
      for part in parts { checksum = (checksum * 31 + part) % 1_000_000_007 }
    }
  }

  expect checksum == 475_054_896
}
