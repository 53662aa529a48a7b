import widgets/dialog
import widgets/tabs
import widgets/toasts
import widgets/tooltips
import ./camera { Camera }
import ./desk/plan_desk { PlanDesk }
import ./desk/pull_desk { PullDesk }
import ./desk/release_bar { ReleaseBar }
import ./desk/run_desk { RunDesk }
import ./keys
import ./masthead { Masthead }
import ./modal { Cover, Modal }
import ./picture/scene { Scene }
import ./planning
import ./playback
import ./remarks
import ./rules/forecast { carry_percent }
import ./rules/logbook { Logbook }
import ./rules/note { Note }
import ./rules/numbering { is_night }
import ./rules/session { Session }
import ./rules/shift { Wind }
import ./saved
import ./sound
import ./steady { RoomForRemarks }

// Stars come only from a run, and so for that run's shift, or from storage. A logbook gets them
// from a run, a note or what an older game stored. A note gets them from a logbook or from storage,
// and the logbook's part of storage gets them only from a note.
claim never uses Logbook.record_stars except [
  Session.record_stars,
  Logbook.take_in,
  saved.read_older,
]

claim never uses Note.read except [saved.read_note]
claim never uses Storage.set except [saved.save, sound.toggle]

// Nothing is saved except by these.
claim never uses Storage.set except [
  saved.save_opening,
  saved.save_aim,
  saved.save_pull,
  saved.restore_releases,
  saved.save_stars,
  sound.toggle,
]

// Every dialog is one that a double press can't go through.
claim never uses dialog.Dialog except [Modal]

view Page() {
  <main class="light" on.keydown={keys.press(event)} on.keyup={keys.lift(event)}>
    <Masthead/>
    <div class="stage" class.night={is_night(planning.number)}>
      <div class="notices">
        <div class="speech">
          <p class="brief">{remarks.remark}</p>
          <RoomForRemarks/>
        </div>
        <WindNotice wind={planning.shift.wind}/>
      </div>
      <Camera><Scene/></Camera>
    </div>
    <section
      class="desk"
      aria-label="Controls"
      style.min-height={if steady.desk_height is some(height) { "{height}px" }}
    >
      <ReleaseBar/>
      <tabs.Panel id="releases" class="release">
        match playback.showing {
          :plan => <PlanDesk/>
          :run => <RunDesk/>
          :pull(motion) => <PullDesk pull={motion}/>
        }
      </tabs.Panel>
    </section>
    <Cover/>
    <toasts.ToastList/>
    <tooltips.Tooltips/>
  </main>
}

view WindNotice(wind: Wind) {
  live carry = carry_percent(wind)

  <p class="wind">
    <b>{wind.label}</b>
    if @carry < 0 { " Empties fall {-@carry}% short" }
    if @carry > 0 { " Empties roll {@carry}% further" }
  </p>
}
