// What a run has to teach about one wagon: the first thing to put right, if there is one.
import ./bump { Bump }
import ./report { Report, Train }
import ./run { Run }
import ./tracks { Switch }
import ./units { distance_text, speed_text }
import ./wagon { WagonNumber }

pub type Verdict =
  | astray(Switch)
  | bumped(Bump)
  | stranded
  | unwanted
  | short(distance: Int)
  | struck(by: WagonNumber)
  | coupled
  | spare

pub fn verdict_on(place: Size, run: Run, report: Report) -> Verdict {
  if run.strays.first_where(stray => stray.place == place) is some(stray) {
    return :astray(stray.switch)
  }

  number = run.wagons_at_rest()[place].number
  if report.bumps.first_where(bump => bump.release == report.release and bump.damages(number))
      is some(bump) {
    return if bump.wagon == number { :bumped(bump) } else { :struck(bump.wagon) }
  }

  if report.trains.any(train => train.straggler == number) { return :stranded }

  siding = run.wagons_at_rest()[place].shove.siding
  train = report.trains.first_where(other => other.order.siding == siding) else return :spare
  verdict_in(train, place, run)
}

fn verdict_in(train: Train, place: Size, run: Run) -> Verdict {
  wagon = run.wagons_at_rest()[place]
  if wagon.track != :siding(train.order.siding) { return :stranded }

  // A wagon isn't blamed for another's going astray, so it may suit either of these slots.
  earlier = run.wagons_at_rest()[..place]
  standing = min(place, run.lineup.standing.size)
  planned = earlier[..standing].count(other => other.track == wagon.track)
    + earlier[standing..].count(other => other.shove.siding == wagon.shove.siding)
  reached = earlier.count(other => other.track == wagon.track)
  if [planned, reached].all(slot => train.order.wagons.get(slot) != wagon.kind) { return :unwanted }

  gap = train.gaps.first_where(other => other.place == place) else return :coupled
  :short(gap.distance)
}

pub fn Verdict.is_trouble(self) -> Bool { not (self is :coupled | :spare) }

pub fn Verdict.text(self) -> Text {
  match self {
    :astray(switch) => "Astray at switch {switch.number()}"
    :bumped(bump) => "Bump at {speed_text(bump.closing_speed)}"
    :stranded => "Short of its siding"
    :unwanted => "Not as ordered"
    :short(distance) => "{distance_text(distance)} short"
    :struck(other) => "Hit by wagon {other}"
    :coupled => "Coupled"
    :spare => "In no train"
  }
}
