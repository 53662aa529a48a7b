// The choice of a siding to pull back, with the reason for each one that can't be, and the desk
// that's shown during the pull.
import icons { Icon }
import ../navigation
import ../picture/pull_motion { PullMotion }
import ../playback
import ../rules/pull { refusal_of, wagons_in }
import ../rules/run { Run }
import ../rules/tracks { Siding }

pub view PullChoices(run: Run) {
  <div class="pulls">
    <p id="pulls"><b>"Pull a siding back"</b>" for release {run.lineup.release + 1}"</p>
    <ul aria-labelledby="pulls">
      for siding in Siding.all { <PullChoice siding={siding} run={run}/> }
    </ul>
  </div>
}

view PullChoice(siding: Siding, run: Run) {
  live refusal = refusal_of(siding, run)
  live numbers = wagons_in(siding, run.wagons_at_rest()).map(wagon => "{wagon.number}")

  <li>
    <button disabled={@refusal is not none} on.click={navigation.pull_back(siding)}>
      "Pull {siding.letter()}"
    </button>
    <small class.blocked={@refusal is some(:blocked(_))}>
      match @refusal {
        none => "{if @numbers.size == 1 { "Wagon" } else { "Wagons" }} {@numbers.join(", ")}"
        some(:blocked(number)) => "Wagon {number} is in the way"
        some(:empty) => "Empty"
        some(:shift_is_over) => "The shift is over"
      }
    </small>
  </li>
}

pub view PullDesk(pull: PullMotion) {
  <div class="pulling">
    <button on.click={playback.return_to_plan()} autofocus>
      <Icon name={icons.skip_forward}/>"Skip the pull"
    </button>
    <span role="status">
      "Siding {pull.wagons[0].track.first().letter()} is being drawn back over the hill."
    </span>
  </div>
}
