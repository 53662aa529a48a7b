// What a change of push does to the later releases. They're all kept, but one is set aside, with
// those after it, while its pull wouldn't bring back the wagons that its plan is for.
import json { Json }
import ./aim { Aim, plan_from }
import ./lineup { Lineup }
import ./logbook { Later }
import ./pull { Refusal, refusal_of }
import ./run { Run }
import ./wagon { WagonNumber }

// `string` has the wagons that the release's plan is for.
pub data Kept is Json { release: Later, string: List<WagonNumber> }

// The releases that follow one: first those that can be opened, and then those that are set aside.
pub data Sequel { later: List<Later> = [], aside: List<Kept> = [] }

pub fn Sequel.releases(self) -> List<Later> { @later + @aside.map(kept => kept.release) }

pub type Outcome = brings(List<WagonNumber>) | refused(Refusal)

// What each pull would do, if `aims` and then the later plans were released in turn. The list ends
// at a pull that's refused, or a plan that can't be released.
pub fn outcomes_of(lineup: Lineup, aims: [Aim], later: [Later]) -> List<Outcome> {
  next = later.first() else return []
  plan = plan_from(aims) else return []
  if plan.size != lineup.string.size { return [] }
  run = Run(lineup, plan)
  if refusal_of(next.pulled, run) is some(refusal) { return [:refused(refusal)] }
  pulled = Lineup.after_pull(run, next.pulled)
  [Outcome.brings(pulled.string)] + outcomes_of(pulled, next.aims, later[1..])
}

// Every release, with its wagons. One that can be opened is for those that its pull brings as
// things are, so they needn't be saved.
fn Sequel.kept(self, lineup: Lineup, aims: [Aim]) -> List<Kept> {
  outcomes = outcomes_of(lineup, aims, @later)
  List.filled_by(@later.size, index => Kept {
    release: @later[index],
    // Only an edit by hand saves a pull that the rules don't allow, and that's for no wagons.
    string: if outcomes.get(index) is some(:brings(string)) { string } else { [] },
  }) + @aside
}

// The releases that follow, once the plan for `lineup` has changed from `was` to `now`.
pub fn Sequel.refitted(self, lineup: Lineup, was: [Aim], now: [Aim]) -> Sequel {
  kept = @kept(lineup, was)
  releases = @releases()
  outcomes = outcomes_of(lineup, now, releases)
  var fitting = 0
  while fitting < kept.size and outcomes.get(fitting) == :brings(kept[fitting].string) {
    fitting += 1
  }

  Sequel { later: releases[..fitting], aside: kept[fitting..] }
}
