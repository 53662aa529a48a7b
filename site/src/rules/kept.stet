// What a change of push does to the later releases. They're all kept, but one is set aside, with
// those after it, while its pull wouldn't bring back the wagons that its plan is for.
import ./aim { Aim, plan_from }
import ./lineup { Lineup }
import ./plans { Kept, Later, Plans }
import ./pull { Refusal, refusal_of }
import ./run { Run }
import ./shift { Shift }
import ./tracks { Siding }
import ./wagon { WagonNumber }

pub type Outcome = brings(List<WagonNumber>) | refused(Refusal)

type Attempt = allowed(Lineup) | refused(Refusal)

// Releases a saved plan and then pulls a siding, unless the plan can't be released.
fn attempt(lineup: Lineup, aims: [Aim], siding: Siding) -> Attempt? {
  claim if plan_from(aims) is some(plan) and plan.size == lineup.string.size {
    match refusal_of(siding, Run(lineup, plan)) {
      some(refusal) => result == :refused(refusal)
      none => result == :allowed(Lineup.after_pull(Run(lineup, plan), siding))
    }
  } else {
    result is none
  }

  plan = try plan_from(aims)
  if plan.size != lineup.string.size { return none }
  run = Run(lineup, plan)
  if refusal_of(siding, run) is some(refusal) { return :refused(refusal) }
  :allowed(Lineup.after_pull(run, siding))
}

// Whether the rules would let a player enter these plans and pulls afresh, as far as the pull at
// `index`, and that would bring back just this string.
pub spec fn leads_to(
  lineup: Lineup,
  aims: [Aim],
  later: [Later],
  index: Int,
  string: [WagonNumber],
) -> Bool {
  decreases later.size

  if not 0 <= index < later.size { return false }
  some(:allowed(next)) = attempt(lineup, aims, later[0].pulled) else return false
  if index == 0 {
    next.string == string
  } else {
    leads_to(next, later[0].aims, later[1..], index - 1, string)
  }
}

// What each pull would do, if `aims` and then the later plans were released in turn. The list ends
// at a pull that's refused, or a plan that can't be released.
pub fn outcomes_of(lineup: Lineup, aims: [Aim], later: [Later]) -> List<Outcome> {
  claim every index: Size {
    every string: List<WagonNumber> {
      (result.get(index) == :brings(string)) == leads_to(lineup, aims, later, index, string)
    }
  }

  next = later.first() else return []
  match attempt(lineup, aims, next.pulled) {
    none => []
    some(:refused(refusal)) => [:refused(refusal)]
    some(:allowed(pulled)) => {
      // This step keeps the proof quick.
      prove every index: Size {
        every string: List<WagonNumber> {
          leads_to(lineup, aims, later, index, string)
            == if index == 0 {
              pulled.string == string
            } else {
              leads_to(pulled, next.aims, later[1..], index - 1, string)
            }
        }
      }

      [Outcome.brings(pulled.string)] + outcomes_of(pulled, next.aims, later[1..])
    }
  }
}

// What the pull for the first release that's set aside would do as things are.
pub fn misfit_in(plans: Plans, shift: Shift) -> Outcome? {
  first = try plans.aside.first()
  outcomes_of(Lineup(shift), plans.aims, plans.later + [first.release]).get(plans.later.size)
}

// Every later release, with its wagons. One that can be opened is for those that its pull brings as
// things are, so they needn't be saved.
fn with_strings(plans: Plans, lineup: Lineup) -> List<Kept> {
  claim result.size == plans.later.size + plans.aside.size
    and result.map(kept => kept.release) == plans.releases()
  claim every index, kept in result {
    every string: List<WagonNumber> {
      if is_for(plans, index, string, lineup) { kept.string == string }
    }
  }

  outcomes = outcomes_of(lineup, plans.aims, plans.later)
  List.filled_by(plans.later.size, index => Kept {
    release: plans.later[index],
    // Only an edit by hand saves a pull that the rules don't allow, and that's for no wagons.
    string: if outcomes.get(index) is some(:brings(string)) { string } else { [] },
  }) + plans.aside
}

// Whether the plan of the later release at `index` is for these wagons. The first is on `lineup`.
spec fn is_for(plans: Plans, index: Int, string: [WagonNumber], lineup: Lineup) -> Bool {
  if index < plans.later.size {
    leads_to(lineup, plans.aims, plans.later, index, string)
  } else {
    plans.aside[index - plans.later.size].string == string
  }
}

// Each release is still for the same wagons. It can be opened just if its pull brings them back,
// and so does each pull before it.
pub spec fn is_refit_of(after: Plans, before: Plans, lineup: Lineup) -> Bool {
  after.releases() == before.releases() and every index in 0..after.later.size + after.aside.size {
    every string: List<WagonNumber> {
      if is_for(before, index, string, lineup) {
        if index < after.later.size {
          leads_to(lineup, after.aims, before.releases(), index, string)
        } else {
          after.aside[index - after.later.size].string == string
            and (index > after.later.size
              or not leads_to(lineup, after.aims, before.releases(), index, string))
        }
      }
    }
  }
}

// These plans once the first, which is for `lineup`, has changed to `now`.
pub fn refitted(plans: Plans, lineup: Lineup, now: [Aim]) -> Plans {
  // No plan or pull is lost or changed.
  claim result.aims == now and result.releases() == plans.releases()
  claim is_refit_of(result, plans, lineup)

  kept = with_strings(plans, lineup)
  releases = plans.releases()
  outcomes = outcomes_of(lineup, now, releases)
  var fitting = 0
  while fitting < kept.size and outcomes.get(fitting) == :brings(kept[fitting].string) {
    invariant every index in 0..fitting {
      leads_to(lineup, now, releases, index, kept[index].string)
    }

    fitting += 1
  }

  Plans { aims: now, later: releases[..fitting], aside: kept[fitting..] }
}

// Trying a push and putting it back reopens every release that could be opened before.
pub proof fn putting_back_reopens(
  lineup: Lineup,
  before: Plans,
  tried: Plans,
  back: Plans,
  strings: [List<WagonNumber>],
) {
  require strings.size == before.later.size
  require every index, string in strings {
    leads_to(lineup, before.aims, before.later, index, string)
  }

  require is_refit_of(tried, before, lineup),
    is_refit_of(back, tried, lineup),
    back.aims == before.aims
  claim back.releases() == before.releases() and back.later.size >= before.later.size

  index = back.later.size
  if index < before.later.size {
    (releases, string) = (before.releases(), strings[index])
    ignores_what_follows(lineup, before.aims, before.later, releases, index, string)
    if index < tried.later.size {
      ignores_what_follows(lineup, tried.aims, tried.later, releases, index, string)
    }
  }
}

proof fn ignores_what_follows(
  lineup: Lineup,
  aims: [Aim],
  first: [Later],
  all: [Later],
  index: Int,
  string: [WagonNumber],
) {
  require 0 <= index < first.size <= all.size, all[..first.size] == first
  claim leads_to(lineup, aims, first, index, string) == leads_to(lineup, aims, all, index, string)
  decreases index

  if index > 0 and attempt(lineup, aims, first[0].pulled) is some(:allowed(next)) {
    ignores_what_follows(next, first[0].aims, first[1..], all[1..], index - 1, string)
  }
}
