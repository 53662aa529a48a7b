import ./samples { order_at_200, run_of }
import ./shift { Push }
import ./tracks { Siding }
import ./units { in_meters }

// The order is for ink and then kelp, on siding E.
fn report_of(wagons: [(Kind, Siding, Push)]) -> Report {
  Report(run_of(wagons, [order_at_200(:e, [:ink, :kelp])]))
}

test "the right wagons, gently coupled, earn three stars" {
  report = report_of([(:ink, :e, 110), (:kelp, :e, 105)])
  expect report.departures() == 1 and report.stars() == 3
}

test "a train stays if a wagon is missing, extra, wrong or out of order" {
  wagons: List<(Kind, Siding, Push)> = each(
    [(:ink, :e, 110), (:kelp, :d, 105)],
    [(:ink, :e, 110), (:kelp, :e, 105), (:kelp, :e, 95)],
    [(:ink, :e, 110), (:coral, :e, 105)],
    [(:kelp, :e, 110), (:ink, :e, 105)],
  )
  report = report_of(wagons)
  expect report.departures() == 0 and report.stars() == 0
}

// On their own, these pushes stop a loaded wagon at 182.5 m and at 147.8 m.
test "a gap is measured to whatever stands in front, and costs a star" {
  report = report_of([(:ink, :e, 90), (:kelp, :e, 60)])
  [first, second] = report.trains[0].gaps else panic("there should be two gaps")
  expect first.place == 0 and (in_meters(first.distance) - 17.5).abs() < 1.0
  expect second.place == 1 and (in_meters(second.distance) - 24.7).abs() < 1.0
  expect report.stars() == 2
}

test "a bump is on its train's report, and costs a star" {
  report = report_of([(:ink, :e, 116), (:kelp, :e, 125)])
  expect report.trains[0].bumps.map(bump => (bump.wagon, bump.struck)) == [(2, :wagon(1))]
  expect report.stars() == 2
  expect report_of([(:ink, :e, 140), (:kelp, :e, 60)]).stars() == 1
}

test "a bump to a spare wagon costs a star too, though it's on no train's report" {
  report = report_of([(:coral, :a, 200), (:ink, :e, 110), (:kelp, :e, 105)])
  expect report.trains[0].bumps.is_empty() and report.bumps.size == 1 and report.stars() == 2
}

test "a bump is on a train's report even if the wagon that hit it went elsewhere" {
  report = Report(run_of([(:ink, :i, 40), (:van, :h, 230)], [order_at_200(:i, [:ink])]))
  expect report.trains[0].departs()
  expect report.trains[0].bumps.any(bump => bump.wagon == 2 and bump.struck == :wagon(1))
}

// The two wagons couple, and stop with only the first beyond switch 8.
test "a train stays if it's coupled to a wagon that stands outside its siding" {
  run = run_of([(:van, :i, 105), (:cage, :i, 105)], [order_at_200(:i, [:van])])
  expect run.wagons_at_rest().map(wagon => (wagon.cut, wagon.track))
    == [(0, :siding(:i)), (0, :approach(:eight))]
  train = Report(run).trains[0]
  expect train.wagons == [:van] and train.straggler == 2 and not train.departs()
}

test "the smallest gap costs a star" {
  stop = run_of([(:ink, :e, 100)]).wagons_at_rest()[0].nose
  (engine, stars) = each((stop, 3), (stop + 1, 2))
  run = run_of([(:ink, :e, 100)], [Order { siding: :e, engine, wagons: [:ink] }])
  expect Report(run).stars() == stars
}
