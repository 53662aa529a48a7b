# The Octopus Shunting Yard

A puzzle in a web page. An octopus runs a seaside sorting yard, with an arm on each of eight switch
levers. You choose a siding and a push for every wagon, and then release the whole string over the
hill. There are eight hand-made shifts, and after them as many made-up overtime shifts as you like.

It's written in Stet, whose pages are experimental, and it has only been tried in Chromium.

    stet run --watch    # serves the page, and prints its address
    stet test           # runs the tests, some of them in Chromium
    stet prove          # proves the claims

## Playing

Pick a wagon, and click or drag in the yard to aim it, or use the buttons and the slider. The green
stretch shows where it would be slow enough to couple, if it were alone and the air were still. The
wind and the other wagons are for you to judge. You can pause a run, wind it back, or click a line
of its log to watch that moment again. "How to play" lists the keys. Your plans and best stars are
kept in the browser.

## The rules

- A wagon leaves the crest every 12 seconds, at the speed of its push, from 4 to 26 km/h. Loaded
  wagons roll far and ignore the wind. Empty ones slow sooner, and feel it.
- The octopus sets each switch for the next wagon, but **a switch never moves while a wagon stands
  on it.** A wagon that arrives too soon goes astray, and is sent as near to its siding as it can be.
- **Closing speed decides a meeting.** Up to 6 km/h, the wagons couple. Above that it's a bump,
  which damages both and couples nothing. Engines and buffer stops have the same limit.
- A wagon that reaches the end of its siding, or a wagon that's parked there, is parked too. One that
  stops short leaves a gap, and can still be nudged along.
- **A train leaves only when the wagons in its siding exactly match its order,** in kind, number and
  sequence. Bumps and gaps go on its report, but don't hold it: the engine backs up to collect them.
  It's held if it's coupled to a wagon outside the siding, since that would have to go with it.
- Getting every train away earns a star. Then there's one for no bumps anywhere in the yard, and one
  for no gaps in any train. A wagon that nobody ordered may stop anywhere outside the trains.

## What's proved

These hold for every shift and every plan, in any run that finishes without a panic.

- From each tick of a run to the next, a switch that has a wagon on it stays as it was. It also
  always lies the way that the wagons on it are going. Just where a wagon starts and stops being on a
  switch is only tested.
- No wagon passes into another on its track, or through the end of its siding. None rolls backward,
  is lost or changes its load.
- When a meeting is settled, it's logged. At up to 6 km/h its two wagons are coupled and it damages
  neither. Above that it damages both, and couples nothing. Noticing meetings and measuring their
  closing speed are only tested.
- The report lets a train depart exactly when its siding's wagons match its order and none is
  coupled to a wagon outside. The departure animation gives any other train no travel.
- A run earns a star just when every train departs, and three just when its report also lists no
  bumps and no gaps. Finding those bumps and gaps is only tested.
- The player's choices make a plan only once every wagon has a siding, and it's those same choices.
- Recording a plan or a result never lowers a shift's best stars.

## What's only tested

- The physics, the wind and the forecast, against figures worked out by hand, and against each other.
- That every run comes to rest, that coupled wagons stay together, and that only a held switch sends
  a wagon astray, on generated plans.
- That each roster shift, and the first 51 overtime shifts, can be done for three stars. Every
  overtime shift is also checked as it's made, since it keeps a wagon only if a trial run earns three.
- All that the page draws, says and saves, and its mouse, touch and keyboard controls. The tests
  check when sounds are due and that playing them breaks nothing, but nobody has listened to them.

## The code

In site/src, rules/ has the yard, with no vars or views. Start at tracks.stet, wagon.stet and
yard.stet. picture/ draws the SVG, and desk/ has the controls below it. planning.stet and
playback.stet hold the state.

The page uses Stet's look, icons, tabs, dialog, tooltips and shortcuts. It leaves out these parts:

- extra/zoomable, since a drag in the picture aims a wagon, and can't also pan. On a phone the
  picture scrolls sideways and follows the wagons.
- extra/data_table, since the report is a few tickets of differing shapes, and not a table.
- toasts, since news of a run has to wind back with it, and so is drawn in the picture and the log.
- menus, since the roster grows with overtime, and reads better in a dialog.
