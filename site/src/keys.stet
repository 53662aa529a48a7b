// The keyboard's shortcuts.
import widgets/shortcuts { Command }
import ./navigation
import ./planning { Pick }
import ./playback
import ./rules/tracks { Siding }

pub type Request =
  | select(Int)
  | send_to(Siding)
  | nudge(Int)
  | next_wagon
  | release
  | play_or_pause
  | skip
  | return_to_plan
  | pull(Siding)
  | turn_release(Int)

pub const planning_commands: List<Command<Request>> = [
  Command { id: :nudge(-1), label: "Push softer", keys: "z" },
  Command { id: :nudge(1), label: "Push harder", keys: "x" },
  Command { id: :next_wagon, label: "Next wagon", keys: "n" },
  Command { id: :release, label: "Release the string", keys: "r" },
]

pub const watching_commands: List<Command<Request>> = [
  Command { id: :play_or_pause, label: "Play or pause", keys: "p" },
  Command { id: :skip, label: "Skip to the report", keys: "s" },
  Command { id: :return_to_plan, label: "Change the plan", keys: "escape" },
]

const pulling_commands: List<Command<Request>> = [
  Command { id: :return_to_plan, label: "Skip the pull", keys: "s" },
  Command { id: :return_to_plan, label: "Skip the pull", keys: "escape" },
]

pub const release_commands: List<Command<Request>> = [
  Command { id: :turn_release(-1), label: "Earlier release", keys: "," },
  Command { id: :turn_release(1), label: "Later release", keys: "." },
]

const siding_commands = Siding.all.map(siding => Command {
  id: Request.send_to(siding),
  label: "Siding {siding.letter()}",
  keys: siding.name,
})

const pull_commands = Siding.all.map(siding => Command {
  id: Request.pull(siding),
  label: "Pull {siding.letter()}",
  keys: siding.name,
})

live wagon_commands = List.filled_by(planning.aims.size, place => Command {
  id: Request.select(place),
  label: "Wagon {planning.lineup.string[place]}",
  keys: "{planning.lineup.string[place]}",
})

live commands = match playback.showing {
  :plan => planning_commands + release_commands + siding_commands + @wagon_commands
  :run => watching_commands + release_commands + pull_commands
  :pull(_) => pulling_commands + release_commands
}

var listener = shortcuts.Listener()

// A key that's down, the job that it began with, and the wagon that it last left picked.
data Hold { code: Text, request: Request, pick: Pick }

var hold: Hold? = none

pub fn press(event: KeyEvent) {
  request = @listener.press(event, @commands) else return

  // A held key only goes on with its own job, and only while nothing else has moved the page on.
  if event.repeat and @hold != hold_for(event, request) { return }
  carry_out(request)
  @hold = if is_a_step(request) { hold_for(event, request) } else { none }
}

pub fn lift(event: KeyEvent) {
  if @hold?.code == event.code { @hold = none }
}

fn hold_for(event: KeyEvent, request: Request) -> Hold {
  Hold { code: event.code, request, pick: planning.pick }
}

// Any other job is over once it's been done.
fn is_a_step(request: Request) -> Bool { request is :nudge(_) | :next_wagon | :turn_release(_) }

fn carry_out(request: Request) {
  match request {
    :select(place) => planning.select(place)
    :send_to(siding) => planning.set_siding(siding)
    :nudge(step) => planning.set_push(planning.aim.push + step)
    :next_wagon => planning.select(planning.selected + 1)
    :release => playback.release()
    :play_or_pause => playback.play_or_pause()
    :skip => playback.skip_to_report()
    :return_to_plan => playback.return_to_plan()
    :pull(siding) => navigation.pull_back(siding)
    :turn_release(step) => navigation.open_release(planning.lineup.release + step)
  }
}
