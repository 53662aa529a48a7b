// On a narrow screen the picture scrolls sideways, and this keeps the part that matters in view.
import page
import ./picture/geometry { width, x_at }
import ./picture/poses { center_of_action }
import ./planning
import ./playback
import ./pointing

// The camera moves in strides, so that it isn't always fighting a finger that scrolls.
const stride = 120.0

live target_x = match playback.showing {
  :plan => x_at(200.0)
  :run => {
    run = playback.run else panic("a run is being shown")
    in_strides(center_of_action(run, playback.playhead).x)
  }
  :pull(motion) => in_strides(x_at(motion.leading_meters()))
}

fn in_strides(x: F64) -> F64 { (x / stride).round() * stride }

// Draw the picture inside this.
pub view Camera(children: view()) {
  task follow {
    restart on @target_x, planning.number

    // This leaves a moment to meet the octopus, before the camera pans to the sidings. It doesn't
    // if the player is aiming by then, and steady.stet stops a pan that's already under way.
    if playback.is_planning {
      await sleep(1200ms)
      if pointing.is_dragging { return }
    }

    if not Window.matches_media("(max-width: 56rem)") { return }
    frame = page.rect("#camera") else return
    picture = page.rect("#yard") else return
    left = @target_x * picture.width / width - frame.width / 2.0
    Window.scroll("camera", left.to_int_clamped(0, 10_000), 0)
  }

  <div id="camera">children()</div>
}
