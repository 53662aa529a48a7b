// Whether the page shows the plan, a run or a pull, and how much of that has been shown.
import ./cues { Cue, cues_for }
import ./picture/departure { departure_ticks }
import ./picture/pull_motion { PullMotion }
import ./planning
import ./rules/aim { aims_of }
import ./rules/pull { offers_pull }
import ./rules/report { Report }
import ./rules/story { Incident, story_of }
import ./rules/units { meter }
import ./rules/wagon { Wagon }
import ./saved
import ./sound

// A run is shown at eight times life speed.
const ticks_shown_a_second = 80.0
const fast_forward = 3.0
const pulled_a_second = F64(70 * meter)

// An incident is news for this many ticks.
const news_ticks = 110.0

// A replay starts this long before its incident.
const run_up_ticks = 120.0

pub live run = planning.session.run
pub live report = @run.map(latest => Report(latest))

// A run has no value here, since the session keeps it for the cards once it's no longer shown.
pub type Showing = plan | run | pull(PullMotion)

pub var showing = Showing.plan
pub live is_planning = @showing is :plan

pub var is_playing = false
pub var is_fast = false

// This counts ticks, and goes on past the run's last one while the trains depart.
pub var playhead = 0.0

live last_tick = @run?.last_tick() else 0
pub live end: Int = @last_tick + departure_ticks
pub live tick = @playhead.floor().to_int_clamped(0, @last_tick)
pub live is_at_rest = @showing is :run and @tick == @last_tick
pub live stars = if @is_at_rest { @report?.stars() } else { none }
pub live has_more_booked = @report?.has_more_booked() else false
pub live may_pull = @is_at_rest and @run is some(latest) and offers_pull(latest)

// Another tab may change the plan while its run is being shown here.
pub live is_outdated = @run is some(latest) and aims_of(latest) != planning.aims

live whole_story: List<Incident> = @run.map(latest => story_of(latest)) else []
pub live story_so_far = @whole_story.filter(incident => incident.tick <= @tick)
pub live news = @story_so_far.filter(incident => @playhead < F64(incident.tick) + news_ticks)
live all_cues: List<Cue> = @run.map(latest => cues_for(latest)) else []

tested claim if @showing is :run { @run is not none }

pub fn release() {
  if planning.plan is none { return }
  sound.prepare()
  planning.run_plan()
  @playhead = 0.0
  @showing = :run
  @is_playing = true
}

pub fn return_to_plan() {
  @showing = :plan
  @is_playing = false
}

pub fn show_pull(wagons: [Wagon]) {
  @showing = :pull(PullMotion { wagons })
  @is_playing = false
}

pub fn play_or_pause() {
  if @playhead == F64(@end) { @playhead = 0.0 }
  @is_playing = not @is_playing
}

pub fn toggle_speed() { @is_fast = not @is_fast }

pub fn seek(to: Int) {
  @is_playing = false
  move_playhead(F64(to))
}

pub fn replay(incident: Incident) {
  @is_playing = true
  move_playhead(F64(incident.tick) - run_up_ticks)
}

pub fn skip_to_report() {
  @is_playing = true
  move_playhead(F64(@last_tick))
}

fn move_playhead(to: F64) {
  was_at_rest = @is_at_rest
  @playhead = to.clamp(0.0, F64(@end))

  // Stars wait for the report, so that the roster doesn't give the ending away.
  if @is_at_rest and not was_at_rest { saved.save_stars(planning.session) }
  if @playhead == F64(@end) { @is_playing = false }
}

fn play_on(ticks: F64) {
  for cue in @all_cues {
    if @playhead < cue.time <= @playhead + ticks { sound.make(cue.noise) }
  }

  move_playhead(@playhead + ticks)
}

fn draw_back(distance: F64) {
  :pull(so_far) = @showing else return
  var further = so_far
  further.distance += distance.round().to_int() else panic("a frame is short")
  @showing = if further.is_over() { :plan } else { :pull(further) }
}

task play {
  run while @is_playing or @showing is :pull(_)

  var last_frame = await Window.next_frame()
  loop {
    now = await Window.next_frame()

    // A hidden tab gets no frames, so a long gap counts as a short one.
    seconds = min(now - last_frame, 250.0) / 1000.0
    last_frame = now
    haste = if @is_fast { fast_forward } else { 1.0 }
    if @is_playing {
      play_on(seconds * ticks_shown_a_second * haste)
    } else {
      draw_back(seconds * pulled_a_second * haste)
    }
  }
}
