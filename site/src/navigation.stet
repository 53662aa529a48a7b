// Moving between shifts and releases. Each move ends whatever was being shown, and then has
// planning.stet load the release that it leads to.
import ./planning
import ./playback
import ./rules/numbering { ShiftNumber }
import ./rules/pull { refusal_of, wagons_in }
import ./rules/tracks { Siding }

pub fn open_shift(number: ShiftNumber) {
  playback.return_to_plan()
  planning.load_shift(number)
}

pub fn open_release(chosen: Int) {
  if chosen == planning.lineup.release or not 1 <= chosen <= planning.release_count { return }
  playback.return_to_plan()
  planning.load_release(chosen)
}

pub fn pull_back(siding: Siding) {
  run = playback.run else return
  if not playback.may_pull or playback.is_outdated or refusal_of(siding, run) is not none { return }
  playback.show_pull(wagons_in(siding, run.wagons_at_rest()))
  planning.pull(siding)
}

task follow_other_tabs {
  run while planning.is_overtaken

  playback.return_to_plan()
  planning.catch_up()
}
