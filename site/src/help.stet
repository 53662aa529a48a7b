import widgets/shortcuts
import ./keys { planning_commands, release_commands, watching_commands }
import ./modal { Modal }
import ./rules/meeting { coupling_limit }
import ./rules/shift { most_releases }
import ./rules/units { speed_text }

const listed_commands = planning_commands + watching_commands + release_commands

pub view Help(on.close) {
  <Modal class="help" aria-label="How to play" on.close={on.close()}>
    <h2 tabindex="-1" autofocus>"How to play"</h2>
    <p>
      "Pick a wagon, and click or drag in the yard to aim it. That sets its siding and its push. "
      "The green stretch is where it will be slow enough to couple, so lay that over the place "
      "where it should meet its train. When every wagon is aimed, release the string."
    </p>
    <ul>
      <li>
        <b>"Easy does it. "</b>
        "A meeting at up to {speed_text(coupling_limit)} of closing speed couples. Any faster is a "
        "bump, which does damage. A wagon that stops short leaves a gap."
      </li>
      <li>
        <b>"Mind the wind. "</b>
        "The green stretch is for a wagon alone in still air. Loaded wagons ignore the wind, but "
        "empty ones don't."
      </li>
      <li>
        <b>"A switch never moves under a wagon. "</b>
        "If the next one arrives too soon, it goes the same way."
      </li>
      <li>
        <b>"A train leaves only if it's exactly as ordered. "</b>
        "Get every train away for one star. Then there's one for no bumps, and one for no gaps."
      </li>
      <li>
        <b>"Pull a siding back, and hump it again. "</b>
        "Park a wagon that comes too soon in a spare siding. While a train still waits, you can pull "
        "one siding after each release. All its wagons become the next string, the furthest first, and "
        "the rest stay where they stand. A wagon on the track or a switch in between blocks the pull."
      </li>
      <li>
        <b>"Keep to the booking. "</b>
        "A shift allows {most_releases} releases, but taking more than it's booked for earns just one star."
      </li>
      <li>
        <b>"Go back, and try another push. "</b>
        "Changing only a push keeps the later releases. Changing a wagon's siding, or pulling a "
        "different siding, drops them. If a pull would no longer bring back the same wagons, that "
        "release and those after it are set aside, until a push makes them fit again. Pulling a "
        "siding in their place drops them."
      </li>
    </ul>
    <h3>"Keys"</h3>
    <p>
      "A number picks that wagon, and a letter from A to I sends it to that siding. " "At the report, a letter pulls that siding, and S then skips the pull."
    </p>
    <shortcuts.Sheet commands={listed_commands}/>
    <footer><button class="primary" on.click={on.close()}>"Close"</button></footer>
  </Modal>
}
