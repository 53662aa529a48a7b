import ./rules/roster { roster }
import ./rules/samples { order_at_200, play, run_of }

fn noises(run: Run) -> List<Noise> {
  cues_for(run).sorted_by(cue => cue.time).map(cue => cue.noise)
}

test "only a train that leaves whistles" {
  expect noises(run_of([(:ink, :d, 110)], [order_at_200(:d, [:ink])])) == [:lever, :clink, :whistle]
  expect noises(run_of([(:kelp, :e, 150)], [order_at_200(:e, [:ink])])) == [:crash]
}

test "a train that left after an earlier release doesn't whistle again" {
  expect not noises(play(roster[0].shift, "c119 g113 e100, pull e, e100")).has(:whistle)
}
