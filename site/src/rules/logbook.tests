import random { Rng }
import ./aim { aims_of, plan_from }
import ./numbering { hand_made }
import ./pull { refusal_of }
import ./report { Report }
import ./run { Run }
import ./session { Session }
import ./wagon { WagonNumber }

// The model keeps every release in one list, with its wagons, and works out afresh which are open.
data Release { pulled: Siding?, string: List<WagonNumber>, aims: List<Aim> }

fn open_runs(shift: Shift, releases: [Release]) -> List<Run> {
  var runs = List<Run>(), lineup = Lineup(shift)
  for release in releases {
    if release.pulled is some(siding) and runs.last() is some(before) {
      if refusal_of(siding, before) is not none { break }
      lineup = Lineup.after_pull(before, siding)
      if lineup.string.sorted() != release.string.sorted() { break }
    }

    runs.push(Run(lineup, plan_from(release.aims) else panic("every plan here is whole")))
  }

  runs
}

data Game { number: ShiftNumber, book: Logbook = Logbook(), model: List<Release> = [] }

fn Game.session(self, index: Size) -> Session {
  var session = Session(@number, Plans())
  session.open_after(@book.plans(@number), index)
  session
}

fn Game.aim(edit self, session: Session, place: Size, aim: Aim) {
  @book.record_aim(session.bookmark(), session.lineup, place, aim)
}

fn Game.plan_next(edit self, pulled: Siding?, lineup: Lineup, edit rng: Rng) {
  aims = lineup.string.map(_ => Aim {
    siding: Siding.all[rng.between(2, 6)],
    push: rng.between(70, 150),
  })

  session = @session(@model.size)
  for place, aim in aims { @aim(session, place, aim) }
  @model.push(Release { pulled, string: lineup.string, aims })
}

fn Game.pull(edit self, run: Run, siding: Siding, is_last_open: Bool, edit rng: Rng) {
  if refusal_of(siding, run) is not none { return }
  release = run.lineup.release
  @book.record_pull(@session(release - 1).bookmark(), aims_of(run), siding)
  if not is_last_open and @model[release].pulled == siding { return }
  @model.truncate(release)
  @plan_next(siding, Lineup.after_pull(run, siding), edit rng)
}

test "pushes, sidings and pulls leave the same releases open and set aside as in a plain list" (
  seed: Int,
) {
  set_time_limit(120s)
  var rng = random.new(seed)
  var game = Game { number: rng.between(9, 12) }
  shift = hand_made[game.number - 1].shift
  game.plan_next(none, Lineup(shift), edit rng)
  var runs = open_runs(shift, game.model)
  for _ in 0..16 {
    index = rng.below(runs.size)
    place = rng.below(game.model[index].aims.size)
    (session, was) = (game.session(index), copy game.model[index].aims[place])
    match rng.below(8) {
      0 => {
        aim = Aim { ..was, siding: Siding.all[rng.below(9)] }
        game.aim(session, place, aim)
        game.model[index].aims[place] = aim
        if aim != was { game.model.truncate(index + 1) }
      }
      1..=3 => {
        run = runs[if rng.below(4) == 0 { index } else { runs.size - 1 }]
        game.pull(run, Siding.all[rng.between(2, 6)], run.lineup.release == runs.size, edit rng)
      }
      else => {
        // Trying a push and putting it back loses nothing.
        (aim, before) = (Aim { ..was, push: rng.between(40, 260) }, copy game.book)
        game.aim(session, place, aim)
        game.aim(session, place, was)
        expect game.book == before
        game.aim(session, place, aim)
        game.model[index].aims[place] = aim
      }
    }

    runs = open_runs(shift, game.model)
    plans = game.book.plans(game.number)
    expect plans.later.size + 1 == runs.size and plans.aims == game.model[0].aims
    expect plans.releases().map(later => (some(later.pulled), later.aims))
      == game.model[1..].map(release => (release.pulled, release.aims))

    // The latest release runs and scores just as if it had been entered afresh.
    var latest = game.session(runs.size - 1)
    latest.release(
      plan_from(game.book.aims(latest.bookmark(), latest.lineup.shift)) else panic("no plan")
    )
    expect latest.run.map(run => Report(run)) == Report(runs[runs.size - 1])
  }
}
