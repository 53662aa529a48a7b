import ./roster { nights, roster }
import ./samples { order_at_200, play, play_at_random, run_of, shift_picked_by }
import ./shift { Kind, Shift }
import ./story { story_of }
import ./units { distance_text, in_meters, speed_text }

fn place_of(number: WagonNumber, run: Run) -> (Track, Text) {
  wagon =
    run.wagons_at_rest().first_where(other => other.number == number) else panic("it has gone")
  (wagon.track, in_meters(wagon.nose).to_fixed(1))
}

fn gaps_of(run: Run) -> List<Text> {
  Report(run).all_trains().flat_map(train => train.gaps.map(gap => distance_text(gap.distance)))
}

fn log_of(run: Run) -> List<Text> { story_of(run).map(incident => incident.sentence) }

test "a wagon with its tail on a switch blocks the sidings beyond it, but not its own" {
  run = play(roster[1].shift, "g195 f80 b119 d100")
  expect place_of(2, run) == (:siding(:f), "95.5")
  expect refusal_of(:g, run) == :blocked(2) and refusal_of(:h, run) == :empty
  expect Siding.all.filter(siding => refusal_of(siding, run) is none) == [:b, :d, :f]

  clear = play(roster[1].shift, "g195 f90 b119 d100")
  expect place_of(2, clear) == (:siding(:f), "103.0") and refusal_of(:g, clear) is none
}

test "a wagon that leaves in its train blocks nothing" {
  (wanted, refusal): (Kind, Refusal?) = each((:cage, none), (:ink, some(:blocked(2))))
  run = run_of(
    [(:van, :g, 195), (:cage, :f, 80)],
    [order_at_200(:a, [:van]), order_at_200(:f, [wanted])],
  )
  expect refusal_of(:g, run) == refusal
}

test "a standing wagon holds its switch, and is met by the usual rules" {
  run = play(roster[1].shift, "b195 f80 b119 d100, pull d, g100")
  expect log_of(run)
    == ["Wagon 4 goes astray: wagon 2 is still on switch 6.", "Wagon 4 bumps wagon 2 at 12.1 km/h."]
  expect gaps_of(run) == ["24.7 m", "36.1 m"] and Report(run).stars() == 1
}

test "standing wagons keep their coupling as they're nudged along" {
  before = play(roster[0].shift, "a100 e90 e90")
  expect log_of(before).any(line => line.starts_with("Wagon 3 couples to wagon 2"))
  run = play(roster[0].shift, "a100 e90 e90, pull a, e90")
  [first, second, last] = run.wagons_at_rest() else panic("there are three wagons")
  expect first.nose > before.wagons_at_rest()[1].nose
  expect second.nose == first.tail() and last.nose == second.tail() and run.meetings.size == 1
}

test "a wagon that strayed in an earlier release isn't logged again" {
  expect play(roster[3].shift, "d92 b183 a108 d84").strays.size == 1
  expect play(roster[3].shift, "d92 b183 a108 d84, pull a, h108").strays.is_empty()
}

test "nothing can be pulled once every train has left, or after the fourth release" {
  thrice = "c119 g113 e100, pull e, e100, pull e, e100"
  expect refusal_of(:e, play(roster[0].shift, thrice)) is none
  expect refusal_of(:e, play(roster[0].shift, "{thrice}, pull e, e100")) == :shift_is_over
  expect refusal_of(:a, play(roster[5].shift, "c111 a92 g171 g121 c148 c142")) == :shift_is_over
}

test "a gap that's closed before its train leaves costs nothing" {
  first = play(nights[0].shift, "e100 c108 g113")
  expect Report(first).freed() == [:g] and Report(first).stars() == 0
  expect place_of(1, first) == (:siding(:e), "198.0") and gaps_of(first) == ["4.9 m"]
  expect refusal_of(:g, first) == :empty

  run = play(nights[0].shift, "e100 c108 g113, pull e, c118")
  expect log_of(run)[0].starts_with("Wagon 1 couples to wagon 2")
  expect log_of(run)[1..] == ["Wagon 2 couples to engine C at 1.7 km/h."]
  expect gaps_of(run) == [] and Report(run).stars() == 3 and not offers_pull(run)
}

test "a gap that a train left with still counts after the next release" {
  run = play(nights[0].shift, "e100 c119 g90, pull e, c113")
  expect gaps_of(run) == ["22.2 m"] and Report(run).stars() == 2
}

test "a bump follows its wagon into its train" {
  run = play(nights[0].shift, "e160 c119 g113, pull e, c113")
  expect run.lineup.is_damaged(1) and not run.lineup.is_damaged(2)
  expect log_of(run) == ["Wagon 1 couples to wagon 2 at 4.4 km/h."]
  report = Report(run)
  expect report.all_trains().map(train => (train.order.siding, train.release, train.bumps.size))
    == [(:g, 1, 0), (:c, 2, 1)]
  bump = report.trains[0].bumps[0]
  expect bump.struck == :buffer_stop(:e) and speed_text(bump.closing_speed) == "9.8 km/h"
  expect report.stars() == 2 and report.bumps_outside_trains().is_empty()
}

test "a siding is free to its buffer stop once its train has gone, and lateness earns one star" {
  moves = "e100 c119 g113, pull e, g130"
  second = play(nights[0].shift, moves)
  expect log_of(second) == ["Wagon 1 touches buffer stop G at 3.0 km/h."]
  expect place_of(1, second) == (:siding(:g), "245.0")
  report = Report(play(nights[0].shift, "{moves}, pull g, c113"))
  expect report.bumps.is_empty() and report.gap_count() == 0 and report.stars() == 1
}

test "the wagon that stood furthest down goes first" {
  moves = "e110 f110 e100 d115, pull e, f100 d112"
  expect play(nights[1].shift, moves).lineup.string == [1, 3]
  run = play(nights[1].shift, "{moves}, pull f, d108 d104")
  expect run.lineup.string == [2, 1]
  expect Report(run).trains[0].numbers == [4, 3, 2, 1] and Report(run).stars() == 3
}

test "a siding can be pulled from its engine, which goes on waiting" {
  run = play(roster[0].shift, "c119 c113 c108, pull c, c119 g113 c113")
  expect run.lineup.standing.is_empty() and Report(run).freed() == [:c, :g]
}

test "of several wagons in the way, the one that's nearest the hill is named" {
  run = run_of([(:van, :i, 200), (:van, :g, 95), (:van, :f, 60)], [order_at_200(:a, [:van])])
  expect run.wagons_at_rest().map(wagon => blocks(:i, wagon)) == [false, true, true]
  expect refusal_of(:i, run) == :blocked(3)
}

test "a wagon that stopped short of a switch is still sent toward its own siding" {
  shift = Shift { wind: :calm, arrivals: [:ink, :van], orders: [order_at_200(:a, [:van])] }
  siding = each(Siding.h, Siding.i)
  moves = "d110 {siding.name}95"
  expect place_of(2, play(shift, moves)).0 == :approach(:eight)
  expect place_of(2, play(shift, "{moves}, pull d, i70")).0 == :siding(siding)
}

test "the longest string can be pulled and released four times" {
  set_time_limit(120s)
  shift = Shift {
    wind: :calm,
    arrivals: List.filled(24, Kind.ink),
    orders: [order_at_200(:i, [:van])],
  }

  (first, again) = (List.filled(12, "e140 d140").join(" "), List.filled(12, "e140").join(" "))
  run = play(shift, first + ", pull e, {again}".repeat(3))
  expect run.lineup.release == 4 and run.lineup.standing.size == 12 and run.lineup.string.size == 12
}

test "however a shift is played, its report and its log keep track of every wagon" (seed: Int) {
  shift = shift_picked_by(seed)
  var bumps = 0, damaged = Set<WagonNumber>()
  for run in play_at_random(seed) {
    (wagons, report) = (run.wagons_at_rest(), Report(run))
    for place, wagon in wagons {
      expect wagon.kind == shift.arrivals[wagon.number - 1]
      expect run.lineup.is_damaged(wagon.number) == damaged.has(wagon.number)
      if run.meetings.any(met => met.damages(place)) { damaged.add(wagon.number) }
    }

    bumps += run.meetings.count(met => met.is_bump())
    expect report.bumps.size == bumps and report.all_trains().size == shift.orders.size
    for train in report.all_trains() {
      expect train.bumps.is_empty() == not train.numbers.any(number => damaged.has(number))
    }

    expect run.strays.size + run.lineup.standing.count(wagon => wagon.is_astray())
      == wagons.count(wagon => wagon.is_astray())
  }
}
