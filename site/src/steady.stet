// Holds the picture still under a tap or a drag, since a pointer that the picture slides under aims
// at another siding, and so drops the later releases. Three things could move it: the octopus's
// words above it, the desk below it, and the camera.
import page
import ./planning
import ./playback
import ./pointing
import ./remarks { after_a_pull }
import ./set_aside

// On a narrow screen the octopus's words are above the picture, and an aim can change them. Draw
// this in the same grid cell. Its hidden copies of the longest that may be said while a wagon is
// being aimed keep that cell at one height.
pub view RoomForRemarks() {
  live longest: List<Text> = [planning.duty.brief, after_a_pull, set_aside.longest_notice]

  for index, text in @longest key index { <p class="room">{text}</p> }
}

// An aim can leave the desk with less to say, and a page that's scrolled to its foot would then
// move. So a press keeps the desk at least as tall as it is, until this plan is left.
pub var desk_height: F64? = none

pub fn keep_desk_height() { @desk_height = page.rect(".desk")?.height }

task free_the_desk {
  restart on planning.bookmark, playback.is_planning

  @desk_height = none
}

// camera.stet starts no pan during a drag. This stops one that's under way, by scrolling to where
// the picture already is.
task stop_the_camera {
  run while pointing.is_dragging

  frame = page.rect("#camera") else return
  picture = page.rect("#yard") else return
  Window.scroll("camera", (frame.x - picture.x).round().to_int_clamped(0, 10_000), 0)
}
