import random
import test_tabs { css, open_tab }
import ./player { open_on, play_moves, push_in, release, release_plan }
import ./rules/lineup { Lineup }
import ./rules/pull { refusal_of }
import ./rules/report { Report }
import ./rules/roster { nights, roster }
import ./rules/run { Run }
import ./rules/samples {
  moves_of, night_solutions, order_at_200, plan_of, play, play_at_random, run_of,
}
import ./rules/shift { Shove }
import ./rules/tracks { Siding }

test "the octopus advises on the first thing that went wrong" with test_tabs {
  tab = open_tab("/")
  for (plan, advice) in [
    ("c119 g113 c113", "without a scratch"),
    ("c60 g220 c113", "Push 1 harder, push 2 softer"),
    ("c119 g113 c140", "Wagon 3 came in too fast"),
    ("c119 g90 c113", "Wagon 2 stopped short"),
    ("c119 c113 g113", "Wagon 2 isn't what engine C wants"),
    ("g119 g113 c113", "Wagon 3 isn't what engine C wants"),
    ("c119 g113 g104", "Wagon 3 isn't what engine G wants"),
    ("c119 g113 a113", "still waiting for a wagon"),
  ] {
    release_plan(tab, plan)
    tab.click("Skip to the report")
    expect tab.has_text(css(".brief"), advice)
    tab.click("Change the plan")
  }
}

test "the octopus and the help teach pulling" with test_tabs {
  tab = open_on("Night 1")
  expect tab.has_text(css(".brief"), "pull that siding back")
  play_moves(tab, "e100 c108 g113")
  expect tab.has_text(css(".brief"), "Pull E back")
  play_moves(tab, "pull e")
  expect tab.has_text(css(".brief"), "Aim this string afresh")
  tab.click("How to play")
  expect tab.has_text(css("dialog"), "Pull a siding back")
}

test "the octopus names the engine that doesn't want a wagon" with test_tabs {
  tab = open_on("Night 1")
  play_moves(tab, "c119 c113 g113")
  expect tab.has_text(css(".brief"), "Wagon 1 isn't what engine C wants next.")
}

fn advice_after(run: Run) -> Text { advice_text(advice_on(run, Report(run))) }

test "what stops a train comes before a bump, a gap or a stray elsewhere" {
  expect advice_after(play(roster[7].shift, "i134 e260 a62 b55 g105 b236 i41 a88"))
    == "Wagon 8 stopped short, and keeps A and B from leaving. Give it more of a push."
  expect advice_after(play(nights[0].shift, "e160 c119 g90"))
    == "Engine C is still waiting for a wagon that's somewhere else. Pull E back, and hump it again."

  run = run_of([(:kelp, :i, 110), (:ink, :e, 60), (:van, :a, 210)], [order_at_200(:i, [:coral])])
  expect run.strays.size == 1
  expect advice_after(run).starts_with("Wagon 1 isn't what")
    and advice_after(run).ends_with("Pulling I may help, for one star at most.")
}

test "the octopus names a wagon that's coupled on, and suggests no pull that would be refused" {
  expect advice_after(run_of([(:van, :i, 105), (:cage, :i, 105)], [order_at_200(:i, [:van])]))
    == "Wagon 2 is coupled on from outside the siding, and keeps I from leaving."
  expect advice_after(run_of([(:van, :g, 195), (:cage, :f, 80)], [order_at_200(:a, [:van])]))
    == "Engine A is still waiting for a wagon that's somewhere else."
}

test "the octopus's last word covers the whole shift" {
  (moves, advice) = each(
    ("e160 c119 g113, pull e, c113", "Wagon 1 came in too fast in release 1."),
    ("e100 c119 g90, pull e, c113", "Train G left with a gap after release 1."),
    ("e100 c119 g113, pull e, g130, pull g, c113", "took 3 releases. Do it in 2"),
    ("e100 c119 g113, pull e, e100, pull e, e100, pull e, e100", "That was the last release"),
  )
  expect advice_after(play(nights[0].shift, moves)).contains(advice)
}

test "a stray isn't blamed for being close behind a wagon that was already standing" {
  expect advice_after(play(roster[1].shift, "b195 f80 a119 d100, pull a, g100"))
    .starts_with("Wagon 3 went astray, since wagon 2 from an earlier release was holding switch 6.")
}

test "the octopus never scolds a bump while a train waits, or suggests a pull that's refused" (
  seed: Int,
) {
  for run in play_at_random(seed) {
    advice = advice_after(run)
    if Report(run).stars() == 0 { expect not advice.contains("too fast") }
    for siding in Siding.all {
      if advice.contains("Pull {siding.letter()}") or advice.contains("Pulling {siding.letter()}") {
        expect refusal_of(siding, run) is none
      }
    }
  }
}

const driven_in = "e180 c102 e175 e110 g120 c165, pull e, g175 g170 c181"

test "the octopus blames the wagon that drove a standing one in too fast" with test_tabs {
  tab = open_on("Night 3")
  play_moves(tab, driven_in)
  expect tab.count(css(".report .earned")) == 2
  expect tab.texts(css(".ticket .bump"))
    == ["Bump: wagon 4 into wagon 6, 15.8 km/h", "Bump: wagon 2 into engine C, 10.0 km/h"]
  expect tab.texts(css(".brief")) == [
    "Ouch. Wagon 4 came in too fast. Push it softer, and see that nothing shoves it from behind.",
  ]

  tab.click("Change the plan")
  play_moves(tab, "g175 g170 c100")
  expect tab.count(css(".report .earned")) == 3
}

test "the octopus names the release in which a standing wagon needs more of a push" with test_tabs {
  tab = open_on("Night 1")
  play_moves(tab, "e100 c108 g113, pull e, c107")
  expect tab.count(css(".report .earned")) == 2
    and tab.texts(css(".gap")) == ["Gap: wagon 2, 2.7 m"]
  expect tab.texts(css(".brief"))
    == ["Wagon 2 stopped short. Go back to release 1, and give it more of a push."]

  push_in(tab, 1, 2, 112)
  tab.click("Release 2 from E")
  release(tab)
  tab.click("Skip to the report")
  expect tab.count(css(".report .earned")) == 3
}

expect advice_after(play(roster[0].shift, "c110 g113 c105"))
  == "Wagon 1 stopped short. Give it more of a push."

test "an earlier bump is put down to the push that caused it, even if there's been another since" {
  run = play(nights[1].shift, "e110 f110 e140 d115, pull e, f100 d112, pull f, d108 d104")
  expect advice_after(run)
    == "Wagon 3 came in too fast in release 1. Go back, and push it softer there, and not in release 2, where it was last pushed."
  expect fault_text(:too_fast(3, :earlier(2, none)))
    == "Wagon 3 came in too fast in release 2. Go back, and push it softer."
}

// Most trains still leave when only some of an answer's pushes are off, but with bumps and gaps.
fn play_near_an_answer(seed: Int) -> List<Run> {
  var rng = random.new(seed)
  answers = [
    (0, night_solutions[0]),
    (1, night_solutions[1]),
    (2, driven_in),
    (3, night_solutions[3]),
  ]
  (night, moves) = answers[rng.below(answers.size)]
  var runs = List<Run>(), lineup = Lineup(nights[night].shift)
  for move in moves_of(moves) {
    match move {
      :release(answer) => {
        plan = plan_of(answer).map(shove => Shove {
          ..shove,
          push: shove.push + if rng.below(4) == 0 { rng.between(-12, 30) } else { 0 },
        })

        if plan.size != lineup.string.size { break }
        runs.push(Run(lineup, plan))
      }
      :pull(siding) => {
        if refusal_of(siding, runs[runs.size - 1]) is not none { break }
        lineup = Lineup.after_pull(runs[runs.size - 1], siding)
      }
    }
  }

  runs
}

// `runs` has each release so far.
fn expect_sound_advice(runs: [Run]) {
  advice = advice_after(runs[runs.size - 1])
  for wagon in 1..=8 {
    last = runs.last_where(run => run.lineup.string.has(wagon)) else continue
    is_too_fast = advice.contains("Wagon {wagon} came in too fast")
    if is_too_fast {
      // It went over the hill in the release that's meant, and ran into something there.
      meant = runs.first_where(run => advice.contains("too fast in release {run.lineup.release}"))
        else runs[runs.size - 1]
      expect meant.lineup.string.has(wagon)
      expect meant.meetings.any(meeting => meant.wagons_at_rest()[meeting.place].number == wagon)
    }

    is_for_a_push = is_too_fast
      or (advice.contains("Wagon {wagon} stopped short") and advice.contains("more of a push"))
      or advice.lower_ascii().contains("push {wagon} ")
    if is_for_a_push and last.lineup.release < runs.size {
      expect advice.contains("release {last.lineup.release}")
    }
  }
}

test "advice on a push is about a wagon that was pushed, and says where if that wasn't just now" (
  seed: Int,
) {
  set_time_limit(120s)
  anyhow = play_at_random(seed)
  for runs in [play_near_an_answer(seed), anyhow] {
    for count in 1..=runs.size { expect_sound_advice(runs[..count]) }
  }
}

test "a wagon that holds up a train needs a push, or a nudge once it's standing" with test_tabs {
  tab = open_on("Sea breeze")
  play_moves(tab, "d199 h80 d111 a98")
  expect tab.texts(css(".brief"))
    == ["Wagon 2 stopped short, and keeps H from leaving. Give it more of a push."]
  play_moves(tab, "pull a, b98")
  expect tab.texts(css(".brief"))
    == ["Wagon 2 stopped short, and keeps H from leaving. Nudge it on with another wagon."]
}

test "once every train has left, a stray comes before the bumps" with test_tabs {
  tab = open_on("The snail and the sailfish")
  play_moves(tab, "d98 b98 d192 d84")
  expect tab.count(css(".report .earned")) == 2
  expect tab.texts(css(".totals")) == ["2 of 2 trains away, 3 bumps, 0 gaps"]
  expect tab.texts(css(".brief"))
    == ["Wagon 3 was too close behind 2. Push 2 harder, push 3 softer, or part their ways sooner."]
}
