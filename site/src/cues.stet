// When each noise is due in a run.
import ./picture/departure { leaving_starts }
import ./rules/report { Report }
import ./rules/run { Run }
import ./rules/story { Happening, story_of }
import ./sound { Noise }

pub data Cue { time: F64, noise: Noise }

table noise_of(what: Happening) -> Noise {
  :coupling => :clink
  :bump     => :crash
  :stray    => :groan
}

pub fn cues_for(run: Run) -> List<Cue> {
  var cues =
    story_of(run).map(incident => Cue { time: F64(incident.tick), noise: noise_of(incident.what) })
  for tick in 1..run.frames.size {
    if run.frames[tick].levers != run.frames[tick - 1].levers {
      cues.push(Cue { time: F64(tick), noise: :lever })
    }
  }

  if not Report(run).freed().is_empty() {
    cues.push(Cue { time: F64(run.last_tick()) + leaving_starts, noise: :whistle })
  }

  cues
}
