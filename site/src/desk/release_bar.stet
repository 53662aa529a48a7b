// A tab for each of the shift's releases so far, and how many it's booked for.
import widgets/tabs
import ../planning
import ../playback
import ../rules/shift { most_releases }
import ../saved

pub view ReleaseBar() {
  live later = saved.logbook.entry(planning.number).later

  <div class="bar">
    <tabs.Tabs
      id="releases"
      class="releases"
      aria-label="Releases"
      items={List.filled_by(planning.release_count, index => Int(index + 1))}
      selected={Int(planning.lineup.release)}
      on.select={playback.open_release(value)}
    >
      view label(release) {
        "Release {release}"
        if @later.get(release - 2) is some(from) { <small>" from {from.pulled.letter()}"</small> }
      }
    </tabs.Tabs>
    if planning.lineup.release < planning.release_count {
      <p class="warning">"A change here drops the later releases."</p>
    }
    <p class="booking">
      <b>"Booked for {planning.shift.booked.with_noun("release", "releases")}"</b>
      ", of {most_releases} allowed"
    </p>
  </div>
}
