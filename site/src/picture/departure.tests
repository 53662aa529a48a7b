import ../rules/report { Gap }
import ../rules/samples { order_at_200 }
import ../rules/units { meter }

test "an engine closes every gap before it leaves" {
  gaps: List<Gap> = [
    Gap { place: 0, number: 1, distance: 3 * meter },
    Gap { place: 2, number: 3, distance: 5 * meter },
  ]
  train = Train {
    order: order_at_200(:a, [:ink, :van]),
    release: 1,
    wagons: [:ink, :van],
    numbers: [1, 3],
    bumps: [],
    gaps,
  }

  expect engine_travel(train, 0.0) == 0.0
  expect engine_travel(train, leaving_starts) == -8.0
  expect wagon_travel(train, 0, leaving_starts) == -5.0
  expect wagon_travel(train, 2, leaving_starts) == 0.0
}
