// A run, told as a list of the things that happened in it.
import ./bump { struck_in }
import ./meeting { Meeting }
import ./run { Run, Stray }
import ./tracks { Track }
import ./units { speed_text }

pub type Happening = coupling | bump | stray

// `caption` is a word or two to show at the spot, and `sentence` tells it in full.
pub data Incident {
  tick: Int,
  what: Happening,
  track: Track,
  position: Int,
  caption: Text,
  sentence: Text,
}

pub fn story_of(run: Run) -> List<Incident> {
  meetings = run.meetings.map(meeting => tell_meeting(meeting, run))
  strays = run.strays.map(stray => tell_stray(stray, run))
  (strays + meetings).sorted_by(incident => incident.tick)
}

fn tell_meeting(meeting: Meeting, run: Run) -> Incident {
  wagons = run.frames[meeting.tick].wagons
  wagon = wagons[meeting.place]
  speed = speed_text(meeting.closing_speed)
  other = struck_in(meeting, wagons, run.lineup.shift)
  gently = if other is :buffer_stop(_) { "touches" } else { "couples to" }
  verb = if meeting.is_bump() { "bumps" } else { gently }
  Incident {
    tick: meeting.tick,
    what: if meeting.is_bump() { :bump } else { :coupling },
    track: wagon.track,
    position: wagon.nose,
    caption: if meeting.is_bump() { "Bump! {speed}" } else { "clink {speed}" },
    sentence: "Wagon {wagon.number} {verb} {other.text()} at {speed}.",
  }
}

fn tell_stray(stray: Stray, run: Run) -> Incident {
  wagons = run.frames[stray.tick].wagons
  wagon = wagons[stray.place]
  cause = "wagon {wagons[stray.blocker].number} is still on switch {stray.switch.number()}"
  Incident {
    tick: stray.tick,
    what: :stray,
    track: wagon.track,
    position: wagon.nose,
    caption: "Wrong way!",
    sentence: "Wagon {wagon.number} goes astray: {cause}.",
  }
}
