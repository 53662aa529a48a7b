// A tab for each of the shift's releases so far, and how many it's booked for.
import widgets/tabs
import ../navigation
import ../planning
import ../rules/shift { most_releases }

pub view ReleaseBar() {
  live later = planning.shift_plans.releases()

  <div class="bar">
    <tabs.Tabs
      id="releases"
      class="releases"
      aria-label="Releases"
      items={List.filled_by(@later.size + 1, index => Int(index + 1))}
      disabled={List.filled_by(
        planning.shift_plans.aside.size,
        index => Int(planning.release_count + index),
      )}
      selected={Int(planning.lineup.release)}
      on.select={navigation.open_release(value)}
    >
      view label(release) {
        "Release {release}"
        if @later.get(release - 2) is some(from) { <small>" from {from.pulled.letter()}"</small> }
      }
    </tabs.Tabs>
    if planning.lineup.release <= @later.size {
      <p class="warning">
        "Changing only a push keeps the later releases. Another siding or pull drops them."
      </p>
    }
    <p class="booking">
      <b>"Booked for {planning.shift.booked.with_noun("release", "releases")}"</b>
      ", of {most_releases} allowed"
    </p>
  </div>
}
