import ../rules/lineup { Lineup }
import ../rules/report { Report }
import ../rules/roster { nights, roster }
import ../rules/samples { SoftPush, order_at_200, plan_of, play, play_at_random, run_of }
import ../rules/shift { Kind, Push }
import ../rules/tracks { Siding, Track }
import ../rules/units { meter }

// The first pair stop short, and are collected. The second pair stand either side of switch 7.
test "coupled wagons are drawn 10 m apart, from when they come to rest until the trains have gone" {
  (index, plan, ahead, behind) =
    each((0, "c100 g113 c101", 0, 2), (5, "b40 f40 g260 g40 f40 f40", 3, 4))
  run = Run(Lineup(roster[index].shift), plan_of(plan))
  expect run.wagons_at_rest()[behind].cut == ahead
  for elapsed in 0..=400 by 20 {
    poses = wagon_poses(run, Report(run).trains, F64(run.last_tick() + elapsed))
      .sorted_by(pose => pose.number)
    expect (poses[ahead].nose - poses[behind].nose - 10.0).abs() < 0.001
  }
}

// Each engine that's to leave is given an order for just what reached its siding.
test "a switch is drawn held just while a wagon is drawn over it" (
  wagons: [(Kind, Siding, SoftPush); 4],
  leaves: [Bool; 9],
) {
  sent: List<(Kind, Siding, Push)> =
    wagons.map(((kind, siding, push)) => (kind, siding, Push(push)))
  trains = Report(run_of(sent, Siding.all.map(siding => order_at_200(siding, [])))).trains
  run = run_of(
    sent,
    Siding.all.map(
      siding => order_at_200(
        siding,
        if leaves[Int(siding)] { trains[Int(siding)].wagons } else { [] },
      )
    ),
  )
  report = Report(run)
  for tick in 0..=run.last_tick() + 400 by 7 {
    poses = wagon_poses(run, report.trains, F64(tick))
    for lever in lever_poses(run, report.trains, F64(tick)) {
      (approach, toe) = (Track.approach(lever.switch), in_meters(lever.switch.toe))
      expect lever.is_held
        == poses.any(pose => approach.leads_to(pose.track) and toe < pose.nose < toe + 22.0)
    }
  }
}

// The kelp starts with its nose at 198 m, and switch 2 is under it from 78 m back to 56 m.
test "a switch is drawn held while a pulled wagon is drawn back over it" {
  run = play(nights[0].shift, "e100 c108 g113")
  (meters, held): (Size, List<Switch>) = each((119, []), (121, [:two]), (143, [:one]), (163, []))
  pull = PullMotion { wagons: run.wagons_at_rest()[..1], distance: meters * meter }
  levers = pull_levers(pull, Lineup.after_pull(run, :e))
  expect levers.filter(lever => lever.is_held).map(lever => lever.switch) == held
}

// Where two wagons are abreast, their tracks are at least as far apart as at the end of a switch.
fn are_clear(one: WagonPose, other: WagonPose) -> Bool {
  abreast_from = max(one.nose, other.nose) - 10.0
  min(one.nose, other.nose) < abreast_from + 0.001
    or point_on(one.track, abreast_from).distance_to(point_on(other.track, abreast_from)) > 13.49
}

fn expect_clear_pulls(seed: Int) {
  runs = play_at_random(seed)
  for index in 1..runs.size {
    lineup = runs[index].lineup
    wagons = runs[index - 1].wagons_at_rest().filter(wagon => lineup.string.has(wagon.number))
    for meters in 0..=245 by 5 {
      poses = pull_poses(PullMotion { wagons, distance: meters * meter }, lineup)
      for at, one in poses { expect poses[..at].all(other => are_clear(one, other)) }
    }
  }
}

test "a pulled wagon is never drawn through another" (seed: Int) { expect_clear_pulls(seed) }

test "a pulled wagon passes one that has cleared its switch by less than a meter" {
  expect_clear_pulls(17_227_972_844_873)
}

// The picture ends at 261.4 m.
test "a train has gone once it's out of the picture, which only one that leaves ever is" (
  seed: Int,
) {
  for run in play_at_random(seed) {
    trains = Report(run).trains
    for train in trains {
      expect has_gone(run, train, F64(run.last_tick() + 400)) == train.departs()
      for elapsed in -20..400 by 20 {
        time = F64(run.last_tick() + elapsed)
        if not has_gone(run, train, time) { continue }
        expect wagon_poses(run, trains, time)
          .all(pose => not train.numbers.has(pose.number) or pose.nose - 10.0 > 261.3)
      }
    }
  }
}
