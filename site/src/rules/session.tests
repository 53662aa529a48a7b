import ./aim { Aim }
import ./samples { aims_from, plans_of }

const night_two = 10
const first_pull = "e110 f110 e100 d115, pull e"
const both_pulls = "{first_pull}, f100 d112, pull f"

fn logbook_after(moves: Str) -> Logbook {
  plans = plans_of(moves)
  var book = Logbook(), session = Session(night_two, Plans())
  for index, later in plans.later {
    session.open_after(plans, index)
    for place, aim in plans.plan_after(index) {
      book.record_aim(session.bookmark(), session.lineup, place, aim)
    }

    book.record_pull(session.bookmark(), plans.plan_after(index), later.pulled)
  }

  book
}

test "saved steps lead back to their release" {
  session = Session(night_two, logbook_after(both_pulls).plans(night_two))
  expect session.trail == plans_of(both_pulls) and session.lineup.string == [2, 1]
}

test "a saved step that the rules don't allow isn't taken" {
  (aims, siding): (List<Aim>, Siding) = each(
    (aims_from("f100 d112"), :a),
    (aims_from("f100"), :f),
    ([Aim { push: 90 }, Aim { push: 90 }], :f),
  )
  var plans = plans_of(first_pull)
  plans.end_with_pull(1, aims, siding)
  expect Session(night_two, plans).lineup.release == 2
}

test "the same pull keeps the later releases, and a different one drops them" {
  var book = logbook_after(both_pulls)
  book.record_pull(Bookmark { number: night_two }, aims_from("e110 f110 e100 d115"), :e)
  expect book.plans(night_two) == plans_of(both_pulls)
  book.record_pull(Bookmark { number: night_two }, aims_from("e110 f110 e100 d115"), :f)
  expect book.plans(night_two) == plans_of("e110 f110 e100 d115, pull f")
}

test "nothing is saved for a release or a plan that has since been replaced" {
  before = logbook_after("e110 f110 e101 d115, pull e")
  stale = Session(night_two, plans_of(first_pull))
  var book = copy before
  book.record_aim(stale.bookmark(), stale.lineup, 0, Aim { siding: :a, push: 50 })
  book.record_pull(stale.bookmark(), aims_from("f100 d112"), :f)
  book.record_pull(Bookmark { number: night_two }, aims_from("e110 f110 e100 d115"), :f)
  expect book == before
}
