// The game's dialogs. Once a press has closed one, the rest of a double click or tap would land on
// whatever was behind it. Stet drops that for a button, but not for the picture or a slider.
import widgets/dialog

const double_press_time = 500ms

// The spot in the window where a dialog has just been pressed.
var covered: (F64, F64)? = none

action cover(x: F64, y: F64) {
  restart if running

  @covered = (x, y)
  await sleep(double_press_time)
  @covered = none
}

pub view Modal(on.close, children: view(), ...dialog) {
  <dialog.Dialog on.close={on.close()} on.pointerdown={cover(event.client_x, event.client_y)} ...>
    children()
  </dialog.Dialog>
}

// Draw this once. It lies under any dialog and over all else, and takes the presses on that spot.
// Preventing them leaves the focus where it is, and stops a slow tap from clicking once it has
// gone.
pub view Cover() {
  (x, y) = @covered else return

  <div
    class="cover"
    style.left="{x}px"
    style.top="{y}px"
    on.pointerdown={cover(event.client_x, event.client_y)}
    on.mousedown={event.prevent_default()}
    on.touchstart={event.prevent_default()}
  ></div>
}
