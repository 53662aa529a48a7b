# Reviews

## 2027-01-08, of 278d57c

A second review, of what the one below didn't try. Three bugs, each in a single window, and each seen
in the built page, in Chromium. The plans are written as in TICKET.md.

### 1. A double click in the roster overwrites a saved plan, and can drop releases for good

- **Input.** In a 1920 by 1080 window, play the Night 2 answer, and set releases 2 and 3 aside with
  "e240" for wagon 3. Go to Night 1. Open the roster, and double-click the middle of "10. Night 2".
- **Right answer.** Night 2 opens as it was left, and "e100" brings both releases back, as it does after
  a single click. The player only chose a shift, and README.md says that only looking drops nothing.
- **What it did.** Wagon 1 went from "e110" to "h40", and releases 2 and 3 were gone, without a word.
  That lasted through a reload, and entering the first plan again didn't bring them back. The stars
  stayed. At 1440 by 900 and 1366 by 650, a double click toward the row's stars drops them too.
- **Other shifts and buttons.** At 1440 by 900, a double click on shift 4 changed the "d98" of its
  three-star plan to "d40". Some rows did the like in each of six desktop sizes, and by a double tap at
  820 by 1180. None of six rows did at 390 by 800. At 1920 by 1080, a double click on Close in "How to
  play" changed the picked wagon's push to 19.3 km/h. At 2560 by 1300, one on the roster's Close, with
  Night 2's release 1 open, sent wagon 4 to I and dropped releases 2 and 3.

### 2. On a screen 320 pixels wide, one tap on a wagon's own siding drops the later releases

- **Input.** At that width, after the Night 2 answer, open release 2, with wagon 1 picked. Tap just above
  the rails of siding F, near 120 m, with a finger that slips 2 pixels sideways before it lifts.
- **Right answer.** Wagon 1 is still for F, at about 4.8 km/h, so release 3 is set aside and "f100" brings
  it back. The ticket says that trying a push and putting it back loses no plan or pull.
- **What it did.** The picture jumped 18 pixels down under the finger, wagon 1 became "e48", and release 3
  was dropped. "f100" didn't bring it back. A mouse that moves 1 pixel does the same. A perfectly still tap
  was right, and so were five widths from 330 to 375.

### 3. The octopus says to push softer a wagon that stopped short

- **Input.** Night 3, "e180 c102 e175 e110 g120 c165", pull E, "g175 g170 c181". Release 1 leaves wagon 2
  2.4 m short of engine C, with wagon 6 behind it. In release 2, wagon 4 bumps them at 15.8 km/h, and
  drives them into the engine.
- **Right answer.** Wagon 4 came in too fast, as its card says. Changing just its push, to "c100", earns
  three stars.
- **What it did.** It said "Ouch. Wagon 2 came in too fast. Push it softer, and see that nothing shoves it
  from behind." Wagon 2 isn't in that release's string, and wagon 4 isn't named. Going back and giving
  wagon 2 "c98" made five bumps in place of two. This is minor, and came up in 3 of 30,000 games near the
  answers.

### For the owner to decide

- **Holding a pull's key drops the later releases.** After the Night 2 answer, release the first string
  again, and hold E at its report. When the pull ends, the same press sends wagon 1 to E, and release 3 is
  gone. That takes 3.1 seconds, or 1.1 if fast forward was left on.
- **"Give it more of a push" can be about an earlier release, and doesn't say so.** Night 1,
  "e100 c108 g113", pull E, "c107" says it of wagon 2, while "Change the plan" offers only wagon 1. The
  advice on an earlier bump does name its release.

### What else was tried, and held

- Saves made by the builds 3c42a0a and cd0e935, carried forward into this one, and then the ticket's
  case 1 and a release set aside and brought back.
- A window on release 3 while another made 300 quick changes of an earlier push. A page brought back by
  the browser's Back button, after another window had set its release aside and earned stars.
- A browser that blocks storage. The page warns, and Night 2 can still be played for three stars.
- Arrows, End and "." on tabs that are set aside, keys while the roster is open, a capital X for a harder
  push, a click outside a dialog, and dark mode. A change of push in Night 4's release 1 takes about 40 ms.
- In those 30,000 games, the octopus never called a wagon unwanted, or short when it had no gap, once every
  train had left.

The two bugs below weren't tried again, since no code has changed. The tests and the gate weren't run.

## 2027-01-08, of 0d5275e

Two bugs, both of which need two windows. Both were seen in the built page, in Chromium. The plans are
written as in TICKET.md.

### 1. Trying a push in one window wipes out the stars just earned in another

- **Input.** Have the game in two windows that are both in sight. In the first, play the Night 2
  answer, go back to release 1, and pick wagon 4. In the second, open Night 1, which has no stars yet.
  Play "e100 c108 g113", pull E, enter "c118" and release it. While that run plays to its report, drag
  the Push slider in the first window to and fro, from 10.5 to 12.5 km/h. Then put it back at 11.5.
- **Right answer.** Night 1 has three stars, in both windows and after a reload. The ticket and
  README.md say that trying a push and putting it back loses no plan, pull or star.
- **What it did.** The report showed three stars, but Night 1 had none in the masthead or the logbook,
  and still had none after a reload. There was no warning. The stars were lost in 12 of 18 tries, at
  about 20 moves of the slider a second. With the X and Z keys in place of the slider, they were lost
  in 1 of 5 tries at 14 presses a second, and in 1 of 8 at under 5 a second. With the first window left
  alone, they were kept in all 3.

### 2. A swipe, or a drag that comes back, throws another window off its release

- **Input.** After the Night 2 answer, a second window is planning release 3. The first goes back to
  release 1, with wagon 1 picked. There, either press on siding E, drag over F and back, and let go on E
  at 11.5 km/h. Or, on a narrow touch screen, scroll the picture by a swipe that starts on siding C.
- **Right answer.** The second window stays on release 3, as in the ticket's case 6. README.md says that
  such a drag has changed only the push, that a swipe drops nothing, and that a tab stays on its release
  when another changes an earlier push.
- **What it did.** The second window jumped to release 1, and stayed there, even though the swipe left
  the logbook exactly as it was. No plan was lost, and release 3 was still among its tabs.

### For the owner to decide

- **A tab on the build just before this ticket drops releases that are set aside.** Leave one open
  (cd0e935), and in a new tab set Night 2's releases 2 and 3 aside with "e240". Click "Later shift" in
  the old tab. Both releases go without a word, and putting "e100" back doesn't bring them back. The
  limit in README.md names only the game from before there were pulls, and the ticket leaves it as it is.
- **A tab from before there were pulls** (3c42a0a) wipes out a night's plans and stars by that same
  click. README.md names this. In both cases the browser keeps a "logbook.replaced", but the page offers
  no way back to it.
- **A logbook that can't be read starts the game afresh, without a word.** Cutting off its last five
  characters lost every plan and star. The old text is kept, but the page offers no way back to it.
  README.md names this.
- **A crash loses the latest saves.** Killing the browser a second after a three-star report lost those
  stars. README.md names this.
- **The moon can be hidden.** In a window 920 pixels wide, it's behind the octopus's words. It's clear
  at 390, 1024 and 1440.

### What else was tried, and held

- All 192 tests, which have the ticket's seven cases, with the page tests run in Chromium.
- 700 random steps in two windows: pushes tried and put back, sidings, pulls, runs, changes of release
  and reloads, with up to four releases. Taking turns, they always agreed, and lost nothing.
- Double clicks and double taps on the buttons of a run and a pull, a drag let go outside the picture,
  a pinch, keys with Ctrl, Alt or Meta, and keys while the help is open. None dropped a release.
- Full storage, of which the page warns. The night sky, a freed buffer stop and a phone's layout, by eye.
- About 29,000 random runs, and 12,000 games near the nights' answers, through the report, the log and
  the octopus's advice. None panicked. The longest random run was 1,777 ticks, and the top speed 26.7 km/h.
- The first 2,000 overtime shifts. Nine have fewer than eight wagons, and none has fewer than three.
