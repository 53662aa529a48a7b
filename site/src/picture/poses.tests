import ../rules/report { Report }
import ../rules/roster { roster }
import ../rules/samples { plan_of }

// The first pair stop short, and are collected. The second pair stand either side of switch 7.
test "coupled wagons are drawn 10 m apart, from when they come to rest until the trains have gone" {
  (index, plan, ahead, behind) =
    each((0, "c100 g113 c101", 0, 2), (5, "b40 f40 g260 g40 f40 f40", 3, 4))
  run = Run(roster[index].shift, plan_of(plan))
  expect run.wagons_at_rest()[behind].cut == ahead
  for elapsed in 0..=400 by 20 {
    poses = wagon_poses(run, Report(run).trains, F64(run.last_tick() + elapsed))
      .sorted_by(pose => pose.place)
    expect (poses[ahead].nose - poses[behind].nose - 10.0).abs() < 0.001
  }
}
