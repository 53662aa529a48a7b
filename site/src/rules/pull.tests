import ./roster { roster }
import ./samples { order_at_200, play, run_of }
import ./shift { Kind }
import ./story { story_of }
import ./units { in_meters }

fn place_of(number: WagonNumber, run: Run) -> (Track, Text) {
  wagon =
    run.wagons_at_rest().first_where(other => other.number == number) else panic("it has gone")
  (wagon.track, in_meters(wagon.nose).to_fixed(1))
}

fn log_of(run: Run) -> List<Text> { story_of(run).map(incident => incident.sentence) }

test "a wagon with its tail on a switch blocks the sidings beyond it, but not its own" {
  run = play(roster[1].shift, "g195 f80 b119 d100")
  expect place_of(2, run) == (:siding(:f), "95.5")
  expect refusal_of(:g, run) == :blocked(2) and refusal_of(:h, run) == :empty
  expect Siding.all.filter(siding => refusal_of(siding, run) is none) == [:b, :d, :f]

  clear = play(roster[1].shift, "g195 f90 b119 d100")
  expect place_of(2, clear) == (:siding(:f), "103.0") and refusal_of(:g, clear) is none
}

test "a wagon that leaves in its train blocks nothing" {
  (wanted, refusal): (Kind, Refusal?) = each((:cage, none), (:ink, some(:blocked(2))))
  run = run_of(
    [(:van, :g, 195), (:cage, :f, 80)],
    [order_at_200(:a, [:van]), order_at_200(:f, [wanted])],
  )
  expect refusal_of(:g, run) == refusal
}

test "a standing wagon holds its switch, and is met by the usual rules" {
  run = play(roster[1].shift, "b195 f80 b119 d100, pull d, g100")
  expect log_of(run)
    == ["Wagon 4 goes astray: wagon 2 is still on switch 6.", "Wagon 4 bumps wagon 2 at 12.1 km/h."]
}

test "standing wagons keep their coupling as they're nudged along" {
  before = play(roster[0].shift, "a100 e90 e90")
  expect log_of(before).any(line => line.starts_with("Wagon 3 couples to wagon 2"))
  run = play(roster[0].shift, "a100 e90 e90, pull a, e90")
  [first, second, last] = run.wagons_at_rest() else panic("there are three wagons")
  expect first.nose > before.wagons_at_rest()[1].nose
  expect second.nose == first.tail() and last.nose == second.tail() and run.meetings.size == 1
}

test "a wagon that strayed in an earlier release isn't logged again" {
  expect play(roster[3].shift, "d92 b183 a108 d84").strays.size == 1
  expect play(roster[3].shift, "d92 b183 a108 d84, pull a, h108").strays.is_empty()
}

test "nothing can be pulled once every train has left, or after the fourth release" {
  thrice = "c119 g113 e100, pull e, e100, pull e, e100"
  expect refusal_of(:e, play(roster[0].shift, thrice)) is none
  expect refusal_of(:e, play(roster[0].shift, "{thrice}, pull e, e100")) == :shift_is_over
  expect refusal_of(:a, play(roster[5].shift, "c111 a92 g171 g121 c148 c142")) == :shift_is_over
}
