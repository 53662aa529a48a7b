import ./samples { run_of }
import ./shift { Kind, Push, Wind }
import ./tracks { Siding }

test "a run says who went astray, where, and who was in the way" {
  run = run_of([(:van, :c, 200), (:ink, :e, 60), (:van, :a, 210)])
  expect run.strays.map(stray => (stray.place, stray.switch, stray.blocker)) == [(2, :one, 1)]
}

test "a wagon on its own reaches whichever siding it's sent to" {
  siding = each(Siding.all)
  expect run_of([(:ink, siding, 100)]).wagons_at_rest()[0].track == :siding(siding)
}

test "only a held switch sends a wagon astray" (wagons: [(Kind, Siding, Push); 8], wind: Wind) {
  run = run_of(wagons, wind: wind)
  expect run.strays.size == run.wagons_at_rest().count(wagon => wagon.is_astray())
  for stray in run.strays {
    expect stray.blocker < stray.place
    expect run.frames[stray.tick - 1].wagons[stray.blocker].stands_on(stray.switch)
  }
}
