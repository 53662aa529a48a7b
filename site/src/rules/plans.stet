// A shift's plans, with the pulls between them. They're saved just as they're laid out here.
import json { Json }
import ./aim { Aim }
import ./tracks { Siding }
import ./wagon { WagonNumber }

// A later release has the siding that was pulled to make its string, and the plan for that string.
pub data Later is Json { pulled: Siding, aims: List<Aim> = [] }

// `string` has the wagons that the release's plan is for.
pub data Kept is Json { release: Later, string: List<WagonNumber> }

// `aims` is the plan for the first release. `later` has the releases that can be opened, and
// `aside` those after them that a change of push has set aside.
pub data Plans is Json { aims: List<Aim>, later: List<Later>, aside: List<Kept> }

pub fn Plans.new(aims: List<Aim> = []) -> Plans { Plans { aims, later: [], aside: [] } }

// Every release after the first, set aside or not.
pub fn Plans.releases(self) -> List<Later> { @later + @aside.map(kept => kept.release) }

pub fn Plans.plan_after(self, pulls: Size) -> List<Aim> {
  if pulls == 0 { @aims } else { @later[pulls - 1].aims }
}

// What's left if the release after this many pulls is taken as the first.
pub fn Plans.onward(self, pulls: Size) -> Plans {
  Plans { aims: @plan_after(pulls), later: @later[pulls..], aside: @aside }
}

pub fn Plans.set_onward(edit self, pulls: Size, take onward: Plans) {
  @later = @later[..pulls] + onward.later
  @aside = onward.aside
  if pulls == 0 { @aims = onward.aims } else { @later[pulls - 1].aims = onward.aims }
}

// The release after this many pulls has these aims, and then this pull leads to a last one that has
// no plan yet.
pub fn Plans.end_with_pull(edit self, pulls: Size, aims: [Aim], pulled: Siding) {
  @set_onward(pulls, Plans { aims, later: [Later { pulled }], aside: [] })
}
