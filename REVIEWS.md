# Reviews

## 2027-01-08, of 0d5275e

Two bugs, both of which need two windows. Both were seen in the built page, in Chromium. The plans are
written as in TICKET.md.

### 1. Trying a push in one window wipes out the stars just earned in another

- **Input.** Have the game in two windows that are both in sight. In the first, play the Night 2
  answer, go back to release 1, and pick wagon 4. In the second, open Night 1, which has no stars yet.
  Play "e100 c108 g113", pull E, enter "c118" and release it. While that run plays to its report, drag
  the Push slider in the first window to and fro, from 10.5 to 12.5 km/h. Then put it back at 11.5.
- **Right answer.** Night 1 has three stars, in both windows and after a reload. The ticket and
  README.md say that trying a push and putting it back loses no plan, pull or star.
- **What it did.** The report showed three stars, but Night 1 had none in the masthead or the logbook,
  and still had none after a reload. There was no warning. The stars were lost in 12 of 18 tries, at
  about 20 moves of the slider a second. With the X and Z keys in place of the slider, they were lost
  in 1 of 5 tries at 14 presses a second, and in 1 of 8 at under 5 a second. With the first window left
  alone, they were kept in all 3.

### 2. A swipe, or a drag that comes back, throws another window off its release

- **Input.** After the Night 2 answer, a second window is planning release 3. The first goes back to
  release 1, with wagon 1 picked. There, either press on siding E, drag over F and back, and let go on E
  at 11.5 km/h. Or, on a narrow touch screen, scroll the picture by a swipe that starts on siding C.
- **Right answer.** The second window stays on release 3, as in the ticket's case 6. README.md says that
  such a drag has changed only the push, that a swipe drops nothing, and that a tab stays on its release
  when another changes an earlier push.
- **What it did.** The second window jumped to release 1, and stayed there, even though the swipe left
  the logbook exactly as it was. No plan was lost, and release 3 was still among its tabs.

### For the owner to decide

- **A tab on the build just before this ticket drops releases that are set aside.** Leave one open
  (cd0e935), and in a new tab set Night 2's releases 2 and 3 aside with "e240". Click "Later shift" in
  the old tab. Both releases go without a word, and putting "e100" back doesn't bring them back. The
  limit in README.md names only the game from before there were pulls, and the ticket leaves it as it is.
- **A tab from before there were pulls** (3c42a0a) wipes out a night's plans and stars by that same
  click. README.md names this. In both cases the browser keeps a "logbook.replaced", but the page offers
  no way back to it.
- **A logbook that can't be read starts the game afresh, without a word.** Cutting off its last five
  characters lost every plan and star. The old text is kept, but the page offers no way back to it.
  README.md names this.
- **A crash loses the latest saves.** Killing the browser a second after a three-star report lost those
  stars. README.md names this.
- **The moon can be hidden.** In a window 920 pixels wide, it's behind the octopus's words. It's clear
  at 390, 1024 and 1440.

### What else was tried, and held

- All 192 tests, which have the ticket's seven cases, with the page tests run in Chromium.
- 700 random steps in two windows: pushes tried and put back, sidings, pulls, runs, changes of release
  and reloads, with up to four releases. Taking turns, they always agreed, and lost nothing.
- Double clicks and double taps on the buttons of a run and a pull, a drag let go outside the picture,
  a pinch, keys with Ctrl, Alt or Meta, and keys while the help is open. None dropped a release.
- Full storage, of which the page warns. The night sky, a freed buffer stop and a phone's layout, by eye.
- About 29,000 random runs, and 12,000 games near the nights' answers, through the report, the log and
  the octopus's advice. None panicked. The longest random run was 1,777 ticks, and the top speed 26.7 km/h.
- The first 2,000 overtime shifts. Nine have fewer than eight wagons, and none has fewer than three.
