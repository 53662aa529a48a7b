import ./lineup { Lineup }
import ./roster { nights, roster }
import ./samples { order_at_200, plan_of, play, run_of }
import ./shift { Kind, Push }
import ./tracks { Siding }

// The order is for ink and then a van, on siding I.
fn verdicts(wagons: [(Kind, Siding, Push)]) -> List<Text> {
  run = run_of(wagons, [order_at_200(:i, [:ink, :van])])
  List.filled_by(wagons.size, place => verdict_on(place, run, Report(run)).text())
}

expect verdicts([(:ink, :i, 110), (:van, :i, 40)]) == ["Coupled", "Short of its siding"]
expect verdicts([(:kelp, :i, 110), (:van, :a, 100)]) == ["Not as ordered", "In no train"]
expect verdicts([(:ink, :i, 90)]) == ["17.2 m short"]
expect verdicts([(:ink, :i, 140)]) == ["Bump at 9.7 km/h"]
expect verdicts([(:ink, :i, 40), (:van, :a, 260)]) == ["Hit by wagon 2", "Astray at switch 1"]

// The cage was meant for no train, but has coupled to this one before reaching its own siding.
expect verdicts([(:van, :i, 105), (:cage, :h, 105)])[1] == "Short of its siding"

// Wagon 3 is sent to D by mistake, but strays into B, so the pearls close up behind the ink.
test "a wagon that left in its train isn't said to be the wrong one" {
  run = Run(Lineup(roster[3].shift), plan_of("d98 b98 d192 d84"))
  expect Report(run).departures() == 2
  expect verdict_on(3, run, Report(run)).text() == "Coupled"
}

// The orders are written afterward, to ask for just what reached each siding, and perhaps for more.
test "a wagon that stands where its engine wants it is never said to be out of place" (
  wagons: [(Kind, Siding, Push); 8],
  missing: Kind?,
) {
  standing = run_of(wagons, Siding.all.map(siding => order_at_200(siding, []))).wagons_at_rest()
  orders = Siding.all.map(siding => {
    var wanted = standing.filter(wagon => wagon.track == :siding(siding)).map(wagon => wagon.kind)
    if missing is some(kind) { wanted.push(kind) }
    order_at_200(siding, wanted)
  })

  run = run_of(wagons, orders)
  report = Report(run)
  for place, wagon in run.wagons_at_rest() {
    if wagon.track is :siding(_) {
      expect verdict_on(place, run, report) is not :unwanted | :stranded | :spare
    }
  }
}

test "a bump in an earlier release isn't held against this one's plan" {
  run = play(nights[0].shift, "e160 c119 g113, pull e, c113")
  expect verdict_on(1, run, Report(run)).text() == "Coupled"
}

// The van was meant for B, but strayed into D in the first release.
test "a stray from an earlier release doesn't keep a slot in its train" {
  run = play(roster[3].shift, "d92 b183 a108 d84, pull a, b113")
  expect verdict_on(3, run, Report(run)).text() == "Not as ordered"
}
