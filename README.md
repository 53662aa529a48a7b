# The Octopus Shunting Yard

This is a puzzle in a web page, about sorting railway wagons into trains. An octopus runs a seaside
yard, with an arm on each of eight switch levers. Wagons are pushed over a hill, and coast through the
switches into nine dead-end tracks, the sidings A to I. You choose a siding and a push for every wagon,
so that each rolls gently up to the train that wants it.

Each puzzle is called a shift, and is worth up to three stars. There are eight day shifts and four
night shifts, and after them as many made-up overtime shifts as you like.

## Starting it

The game is written in Stet, whose pages are experimental, and it has only been tried in Chromium. Run
the first of these commands in this folder, and open the address that it prints.

    stet run --watch    # serves the page
    stet test           # runs the tests, some of them in Chromium
    stet prove          # proves the claims

## Playing a shift

The wagons that wait behind the hill are the **string**. Engines wait in some of the sidings, and each
has an **order**, which lists the wagons that it wants. Faint outlines behind the engine show them.

Pick a wagon, and click or drag in the yard to **aim** it, which sets its siding and its push. The
buttons and the slider do the same. The green stretch shows where the wagon would be slow enough to
couple, if it were alone and the air were still. The wind and the other wagons are for you to judge.

The aims of the whole string make a **plan**. When you **release** the string, its wagons go over the
hill one by one, which the octopus calls **humping** them. You then watch the **run**. You can pause it,
wind it back, or click a line of its log to watch that moment again. It ends with a **report**, which
says which trains left, and lists each **bump**, where a wagon hit something too hard, and each **gap**,
where one stopped short. "How to play" lists the keys.

### The first shift, for three stars

The page first opens on "1. First light". Engine C wants the coral and then the ink, and engine G wants
the kelp. Each push starts at 9.0 km/h. Holding X raises it by a tenth at a time, and Z lowers it.

1. Press 1 to pick the coral, and C to send it to siding C. Raise its push to 11.9 km/h.
2. Press 2 to pick the kelp, and then G. Raise its push to 11.3 km/h.
3. Press 3 to pick the ink, and then C. Raise its push to 11.3 km/h.
4. Press R to release the string. Watch the run, or press S to skip to the report.

The report shows three stars, and says:

    Not a ripple!
    2 of 2 trains away, 0 bumps, 0 gaps

    C Departed after release 1
    Coral, Ink
    No bumps, no gaps

    G Departed after release 1
    Kelp
    No bumps, no gaps

Click "Next shift" to go on.

### Shifts that take more than one release

At night the wagons arrive in the wrong order, so some have to wait in a spare siding. While a train
can't leave, the report offers to **pull** a siding, by a button or by its letter. That draws the
siding's wagons back over the hill as a new string, for you to aim and release. A shift's **booking** is
the number of releases that it's meant to take.

Each release has a tab above the controls, so you can go back to an earlier one and try another push.
To pull a different siding after it, release it again. A later release whose wagons would no longer come
back is **set aside**, which means that it's kept but can't be opened for now.

The browser keeps your plans, pulls and best stars. Together they're called the **logbook**.

## The rules

### The yard

These rules hold in every release.

- A wagon leaves the crest of the hill every 12 seconds, at the speed of its push, from 4 to 26 km/h.
  Loaded wagons roll far and ignore the wind. Empty ones slow sooner, and feel it.
- The octopus sets each switch for the next wagon, but **a switch never moves while a wagon stands
  on it.** A wagon that arrives too soon goes astray, and is sent as near to its siding as it can be.
- **Closing speed decides a meeting.** Up to 6 km/h, the wagons couple. Above that it's a bump,
  which damages both and couples nothing. Engines and buffer stops have the same limit.
- Coupled wagons stay together. A wagon that runs into another before the crest gets no push.
- A wagon that reaches the end of its siding, or a wagon that's parked there, is parked too. One that
  stops short leaves a gap, and can still be nudged along.
- **A train leaves only when the wagons in its siding exactly match its order,** in kind, number and
  sequence. Bumps and gaps go on its report, but don't hold it, since the engine backs up to collect its
  wagons. It's held if it's coupled to a wagon outside the siding, since that would have to go with it.
- A wagon is in a siding, and so in its train, as soon as its nose has taken that siding's branch.
- In a pile-up, a wagon meets the one ahead at the speed that's left after that one's own meeting. So
  one that was closing gently can be given a bump.
- A shift has at most 24 wagons, and no wagon goes faster than 180 km/h.

### Releases and pulls

- A shift allows four releases. After each, the trains that can leave do so. Their sidings are then free
  up to the buffer stop, which is drawn as soon as the train is out of the picture.
- Every other wagon stays as it stands, keeps its couplings, and holds any switch under it. If it's
  nudged on, the octopus still sends it toward its last siding.
- While a train waits and a release remains, one siding may be pulled, with or without an engine. Its
  wagons are uncoupled and become the next string, furthest first. They keep their numbers and damage.
- An empty siding can't be pulled. Nor can one if a wagon that isn't in it stands on the track, or any
  part of a switch, between it and the hill. The page names the one that's nearest the hill.
- **Every wagon is in exactly one place:** the yard, the string or one departed train. **A pull moves
  only its siding's wagons, never through another wagon, and undoes no damage.**

### Going back

- **Changing only a push keeps the later releases, so trying one and putting it back loses no plan, pull
  or star.** They open on the yard as the new push leaves it, and **run and score just as if they had
  been entered afresh.** A drag that strays over another siding and comes back before it's let go has
  changed only the push.
- A kept plan is for the same wagons. Its release, and those after it, are set aside while the pulled
  siding would hold different wagons or none, a wagon would block the pull, or no train would be waiting.
  Their tabs stay but can't be opened, and the octopus says why. They come back when a change of push
  makes them fit again.
- Changing a wagon's siding, or pulling a different siding, drops the later releases for good, set
  aside or not. So does any pull in the place of one that's set aside, even of the same siding.
- **Only looking never changes a plan or drops a release.** That covers opening a release, choosing a
  shift, closing a dialog, and a swipe that scrolls the picture.

### The controls

- A double click or tap that closes a dialog does just what a single one does. Two presses count as
  double if they're within half a second, and on the same spot, give or take 24 pixels.
- A shortcut that's held does only the job that it began with. X and Z keep changing that wagon's push,
  and N and the keys for releases keep stepping. The others act once. This rule is only for the game's
  shortcuts, so Enter, held on "Pull E", also skips the pull.
- A tap or drag aims where it points, at every width from 320 pixels up. The picture holds still under
  it, whatever the page starts or stops saying, and a phone's picture doesn't pan meanwhile.

### Stars and the report

- Stars come once every train has left. Taking more releases than the shift is booked for earns just
  one. Otherwise there's one for finishing, one for no bumps anywhere in any release, and one for no
  gaps in any train when it left. A wagon that nobody ordered may stop anywhere outside the trains.
- A release earns its stars only when its run is shown as far as the report, even if it was kept through
  a change of push. The wagons' cards still tell how it would go, if its run was left early or it has a
  later release.
- The report covers the shift so far, and says after which release each train left. A bump names both
  parties, and follows its wagons into their trains.
- When a train can't leave, the octopus speaks of what stops it, or suggests a pull, before any bump
  or gap elsewhere. If a wagon isn't the one that's wanted next, it names the engine.
- A wagon is never said to have come in too fast in a release that it began standing. The octopus names
  the string's wagon that drove it on, which is the last to have struck it, itself or through others.
- Advice to change the push of a wagon that isn't in this string names the release in which it was last
  pushed. If its bump was in an earlier one still, it names both, and says to change the earlier.

### Shifts

- The eight day shifts and all of overtime are booked for one release. The four night shifts come between
  them, and are open from the start. Each night can earn three stars, and can't be finished in fewer
  releases than its booking. The nights have a dark sky and a moon, and the yard is lit as by day.
- An overtime shift may be small. About 1 in 200 has fewer than eight wagons. Overtime 70 has two
  trains, and Overtime 574 has one.

### The logbook

- Every plan and pull is saved, set aside or not. A shift opens on its latest release that isn't set aside.
- **The plans, pulls and stars that any older game saved stay with their own shifts,** set aside or not.
  They run and score as they did, and follow all of these rules.
- **Every window or browser tab of this game shares the logbook. Nothing done in one loses any stars,**
  or a plan or pull of a shift that it isn't changing.
- A window follows what another changes. If its open release is dropped or set aside, it goes back to the
  latest that's left. If an earlier push is changed, it stays on its release, and leaves any run for the
  plan, on the new yard. If the plan of the run that it's showing is changed, that has to be released
  again before a pull.
- If the browser's storage is full or refused, the page says so in a toast, and tries again with the next
  save.

### Limits

- If two windows change the same shift's plans at the same instant, either may win.
- An aim made in the instant before a window hears of another's earlier push may not be saved.
- A swipe, or a drag that strays and comes back, may send another window back to that release. It loses
  no plan.
- A window that's still running any older game may drop what that game didn't know of, such as releases
  that are set aside. It doesn't see what this game saves, and can't touch it. Stars that it earns
  count here, and so do its plans, except on a shift whose plans this game has changed.
- If the logbook can't be read, as after an edit by hand, the game goes on without that part of it, and
  says nothing. An older game's text stays under "logbook". Any other is copied to its own key, with
  ".unread" added, before it's saved over.
- A browser's crash can lose the last minute of saves.
- The octopus's words may cover the moon.

## What's proved

`stet prove` shows that what follows is true of every input, and not only of those that a test tries.
Each item also says where the proof stops, and what's only tested from there.

These hold for every plan, release and pull, on every shift that has up to 24 wagons and no two orders
on one siding. Both are checked before a shift is run. The game's have at most eight wagons, and the
page has keys for only nine. Speeds stop at 180 km/h, and no plan that's been measured passes 32.

- **Runs.** Working out a run never panics, and always ends with every wagon standing still. It begins
  with the standing wagons and the switches as they were left, the string, and the player's plan. No
  wagon passes into another on its track, or through the end of its siding. None rolls backward, is
  lost, or changes its number or load. How long a run takes is only tested.
- **Switches.** While any part of a 10 m wagon is over a 12 m switch, that switch stays as it was, and
  lies the way that the wagon is going. A wagon only goes astray at a switch that an earlier wagon is
  holding. Where the switches are, that the log has every stray, and whom it blames, are only tested.
- **Meetings.** In each tenth of a second a wagon goes as far as its speed takes it, unless it comes up
  against something. If that's slower, their meeting is logged, and nothing else is. Its closing speed is
  the difference in their speeds, which in a pile-up is taken after the meeting ahead has been settled.
  Above 6 km/h it damages both wagons, and otherwise neither. It parks the wagon just if it's with the
  end of a siding or a parked wagon, and a parked wagon stays put. What speed the push, the hill, the
  wind or a meeting gives a wagon is only tested.
- **Couplings.** A wagon is coupled to one ahead just if it has met that one at up to 6 km/h, or was
  standing coupled when the release began. The two then stay nose to tail, at one speed, and the
  departure animation gives both the same travel.
- **Departures.** The report lets a train depart exactly when the wagons in its siding, read back
  along the rails from the engine, match its order, and none is coupled to a wagon outside. The
  departure animation gives any other train no travel. That it takes a departing train out of the
  picture is only tested.
- **Pulls.** A pull is allowed exactly when a train waits, a release remains, and the siding has wagons
  and a clear way back once the finished trains have gone. If it's blocked, the wagon that's named is
  the one in the way that's nearest the hill. The siding's wagons become the string, uncoupled and
  furthest first. Every other wagon that didn't depart keeps its place and its couplings, and none is
  on the way back. No switch moves under a wagon, and every bump stays on record. Before each release,
  every wagon is in exactly one of the yard, the string and the departed trains, and only once. How a
  pull and its damage are drawn is only tested.
- **The report.** It lists every meeting above 6 km/h in the shift so far as a bump, with the numbers of
  its wagons, and also under any train that one of them is in. It lists every gap in a train with its
  true length, and no others. A train that has left stays on it as it was, with its release. There are
  no stars unless every train departs, and one if that's over the booking. Otherwise it's one with both
  bumps and gaps, three with neither, or else two. Its totals, which engine or buffer stop a bump names,
  which wagon drove a standing one into a bump, which wagon it says is holding a train, and the verdict
  on each card are only tested.
- **Plans.** The player's choices make a plan only once every wagon has a siding, and it's those same
  choices.
- **The page's state.** The run that the page holds is always a run of the open shift and release.
  Recording it raises that shift's best stars to what its report earned, and changes no other shift's,
  and no saved plan or pull.
- **Going back.** A change of push keeps every later plan and pull, each for the same wagons. A kept
  release stays open just if its pull, and each before it, is still allowed and brings back the same
  wagons. Otherwise it's set aside. Putting the push back reopens every release that was open before.
  It's only tested that the page gives these rules the right yard, that a kept release runs and scores
  as a fresh one does, and that the octopus gives the right reason for setting one aside.
- **The logbook.** A changed aim or a different pull keeps the earlier releases, and touches no other
  aim of its release, and no other shift or star. Another siding, a different pull, or any pull in the
  place of a release that's set aside, drops all the later ones. The same aim or pull changes nothing.
  Nor does one for a release that the saved plans no longer lead to. Each shift gets the plans and stars
  that an older game's logbook has for it. It's only tested that saved plans and pulls lead back to their
  release.
- **Saving.** The compiler checks that stars come only from a run or from storage, both in the logbook
  and in what's saved. It also checks that only saved.stet's five functions and the sound button write
  to storage. It's only tested that those save the right thing at the right time.
- **Two windows.** The logbook is saved in pieces, called notes, each under a key in the browser's storage.
  A note never has the key of a note of other stars, or of another shift's plans, so it can't replace
  those, however late it lands. Reading a note lowers no stars, and changes no plans but those that it
  holds. That the page writes each note under its own key, and only for what has changed, is only tested.

The rest of what's proved about saved plans and pulls is for one save of a shift at a time.

Only working out a run is proved never to panic. For the report, a pull, a change of push, the
animation and the making of an overtime shift, that's only tested.

## What's only tested

- The physics, the wind and the forecast of the green stretch are tested against figures worked out by
  hand, and against each other.
- Each day and night shift, and the first 51 of overtime, is played for three stars. Every overtime shift
  is also checked as it's made, since it keeps a wagon only if a trial run earns three.
- A test shows that no night can be finished under its booking, by trying every set of wagons for each pull.
- Plans and stars are saved by a shift's number, so tests check that the first 21 overtime shifts haven't
  changed, and that 300 plans run and score as they always have.
- Random pushes, sidings and pulls are tested to leave the same releases open and set aside as a plain
  list does. Other tests check that a drag or a swipe brings back the releases that it dropped on the way.
- A test tries each two things that windows can save at the same instant, and checks that they lose no
  stars, or another shift's plans. It plays the browser's part, by letting the later write to each key win.
- After every event, the page tests check that the page has an aim for each wagon, has one of them
  selected, and has a run whenever it's showing one.
- Tests check that a double press which closes a dialog does no more than a single one. The compiler
  checks only that no view uses Stet's dialog but the one in modal.stet.
- All that the page draws, says and saves is only tested, and so are the octopus's choice of advice and
  the mouse, touch and keyboard controls. The tests check when sounds are due and that playing them breaks
  nothing, but nobody has listened to them.

## The code

The program is in site/src, and app.stet lays out the page.

**rules/** has the game itself, with no vars or views. rules/laws/ has the terms and lemmas that its
claims use, and none of that runs.

- Start at tracks.stet, wagon.stet and yard.stet, which move the wagons. run.stet records a release,
  report.stet scores it, and advice.stet chooses what the octopus speaks of.
- lineup.stet and pull.stet say what happens between releases.
- roster.stet has the days and nights, overtime.stet makes up the rest, and numbering.stet puts them in order.
- plans.stet holds a shift's plans and pulls, and kept.stet says what a change of push does to the later
  ones. logbook.stet has those and the stars for every shift, and session.stet has the release that's open.
- note.stet has what this game stores, and older_logbook.stet reads what older games stored.

**The state** is in the files beside app.stet.

- planning.stet has the open release and its plan, and playback.stet has whether the plan, a run or a pull
  is showing. navigation.stet moves both between shifts and releases.
- saved.stet keeps the logbook in the browser's storage.
- pointing.stet and keys.stet take the player's input. camera.stet pans a phone's picture, and
  steady.stet holds the picture still under a pointer.
- remarks.stet and set_aside.stet have the octopus's words.

**picture/** draws the SVG, and **desk/** has the controls below it.

In the code, a "pull" is always of a siding. A wagon's "number" is the one that it bears for the whole
shift, and its "place" is its index in a string or a run.

A file's tests are beside it, in a .tests file of the same name. going_back.tests, windows.tests and
older_games.tests each cover a subject that spans several files. The page tests share the steps in
player.tests, and all tests share the plans in rules/samples.tests. There, "c119" means siding C with a
push of 11.9 km/h.

The page uses Stet's look, icons, tabs, dialog, tooltips and shortcuts, and a toast for a save that
fails. These parts might have fitted, but aren't used.

- The picture isn't an extra/zoomable, since a drag in it aims a wagon, and can't also pan. On a phone
  the picture scrolls sideways and follows the wagons.
- The report isn't an extra/data_table, since it's a few tickets of differing shapes.
- News of a run isn't shown in toasts, since it has to wind back with the run. It's drawn in the picture
  and the log.
- The roster of shifts isn't a menu, since it grows with overtime, and reads better in a dialog.
- The logbook's notes aren't storage.records, since records load after the page has opened, and reach the
  disk a moment after a change. The notes are read and written at once.
