import ./aim { Aim }
import ./samples { aims_from }

fn step(plan: Str, pulled: Siding) -> Step { Step { aims: aims_from(plan), pulled } }

const night_two = 10

fn both_steps() -> List<Step> { [step("e110 f110 e100 d115", :e), step("f100 d112", :f)] }

fn logbook_after(steps: [Step]) -> Logbook {
  var book = Logbook()
  for index, taken in steps {
    session = Session(night_two, steps[..index])
    for place, aim in taken.aims {
      book.record_aim(session.bookmark(), session.lineup, place, aim)
    }

    book.record_pull(session.bookmark(), taken)
  }

  book
}

test "saved steps lead back to their release" {
  session = Session(night_two, logbook_after(both_steps()).plans(night_two).steps())
  expect session.steps == both_steps() and session.lineup.string == [2, 1]
}

test "a saved step that the rules don't allow isn't taken" {
  bad = each(step("f100 d112", :a), step("f100", :f), Step {
    aims: [Aim { push: 90 }, Aim { push: 90 }],
    pulled: :f,
  })

  expect Session(night_two, [both_steps()[0], bad]).lineup.release == 2
}

test "the same pull keeps the later releases, and a different one drops them" {
  var book = logbook_after(both_steps())
  book.record_pull(Bookmark { number: night_two }, both_steps()[0])
  expect book.plans(night_two).steps() == both_steps()
  other = step("e110 f110 e100 d115", :f)
  book.record_pull(Bookmark { number: night_two }, other)
  expect book.plans(night_two).steps() == [other]
}

test "nothing is saved for a release or a plan that has since been replaced" {
  before = logbook_after([step("e110 f110 e101 d115", :e)])
  stale = Session(night_two, both_steps()[..1])
  var book = copy before
  book.record_aim(stale.bookmark(), stale.lineup, 0, Aim { siding: :a, push: 50 })
  book.record_pull(stale.bookmark(), both_steps()[1])
  book.record_pull(Bookmark { number: night_two }, step("e110 f110 e100 d115", :f))
  expect book == before
}
