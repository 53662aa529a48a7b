// Most advice is tested by its words, in remarks.tests.
import ./roster { nights }
import ./samples { play }

test "an earlier bump is put down to its driver, with any push that it's had since" {
  run = play(nights[1].shift, "e110 f110 e140 d115, pull e, f100 d112, pull f, d108 d104")
  expect advice_on(run, Report(run)) == :star_lost(:too_fast(3, :earlier(1, 2)))

  driven = Bump { release: 2, wagon: 4, driver: 3, struck: :engine(:d), closing_speed: 2000 }
  expect bump_fault(driven, run) == :too_fast(3, :earlier(2, none))
}
