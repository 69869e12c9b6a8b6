# The Moment They Pass

Galla and Teo have swapped trapezes every night for thirty years, and only ever meet in the air.
This page shows their exchange in three mosaics. The audience sees two arcs. Each flyer sees the
other float by in a straight line. And a border has one tile for each instant that both are in
flight.

Set how high each starts and when each lets go. Drag any mosaic to move time in all three, or use
Play and the time slider, which also work from the keyboard. Turn on "Ghosts" to see where each would
go without gravity, and that both fall equally far below that. Seven captions lead you to lengthen
the border, and to make their hands brush while both still catch. The marks under a slider say who
would catch at each setting. A miss says by how much, and pressing its words shows that instant. The
address keeps your routine, so you can send it to someone, and the browser's Back undoes a change to
it.

It's written in Stet, whose pages are experimental. This one has only been tried in Chromium.

    stet run --watch       # serves the page, and needs Node 22.15 or later
    stet test              # runs the tests, some of them in Chromium
    stet test --scripts    # also plays every routine
    stet prove             # proves the claims
    stet release           # writes the site to site/dist

## The rules

The brief leaves these open, so they're the owner's later rules and the page's own choices.

- An instant is 1/50 s. The physics counts in whole micrometers, with gravity of 9.81 m/s² and no
  air. It moves each flyer by the forces on that flyer alone, and never aims for a line.
- A flyer is a point at their middle, and swings as a pendulum. Their limbs are only drawn, so a near
  miss may look like a touch. The two pass side by side, so they can overlap in a picture, and don't
  collide.
- A bar weighs next to nothing, and its ropes are rigid. A held bar isn't quite in line with its
  flyer, whose limbs are slow to turn. At each instant it keeps 4/5 of its offset from them, and goes
  to the nearest point that its ropes allow. So their own bar runs up to 10 cm ahead of them, which
  can decide their partner's catch.
- A rope may push, at up to 10 g, on a flyer who catches while moving toward the pivot. It never goes
  slack, since the brief has the line bend as soon as a bar is held.
- A bend is never exaggerated, even where it's too slight to see. While a bar is held and nobody is
  in the net, the inscription gives the pace as well: how fast the partner moved, as the viewer sees
  it, over the instant just gone. That's 0.0 m/s at the start.
- Letting go checks a bar, and it swings on with a third of its speed.
- A flyer catches the far bar as soon as it's within 90 cm, if their partner has left it, even at
  that very instant. Their arms then brake them as their weight takes them out to full stretch, with
  at least 1/20 g and at most 10 g. Otherwise they fall into the net, which is a damped spring.
- Hands brush just if they come within 12 cm at some moment from the second release up to the first
  catch or landing. The very closest that they come is the moment they pass, for the clock and the
  spark. A wider gap is rounded up to a centimeter. "Their hands" counts only that shared flight,
  however near they're drawn at other times.
- The traveling mosaic draws back just far enough to hold the whole gold line, with a meter to spare
  on every side. It never shows less than 20.8 m by 6.7 m, and shows that when there's no shared
  flight. A routine has one scale, across and up, at any time and for either viewer, who stays in the
  middle. "Close up" shows 13 m across on every routine, and may cut the line.
- Its tilework keeps its size and fills the picture, and its pale rings are always 2 m apart. An
  arrow points to a partner who is over 40 cm beyond its edge.
- Its title, inscription and button are outside the picture, and the arrow steps aside for the gold
  line, except close up. So no words cover a gold tile.
- In the audience's mosaic, a press on a figure takes the one who is seen there, close up too, and
  with ghosts or without. Teo is drawn in front, and a figure's dark outline is part of it.
- A press beside the figures takes the flyer whose figure or trail is nearest, whatever the clock
  reads. Only where both are equally near, to within 10 cm, does the one that's nearer in time win. A
  figure is at the clock's own time, and a trail is measured to the line down its middle.
- A drag goes to the place on a trail that's nearest the pointer, right back to 0.00 s. Where a trail
  passes one spot twice, it keeps to the stretch that's nearer in time.
- A steep drag by finger on a mosaic scrolls the page, and leaves the clock as it was.
- The placard is always as high as its longest caption needs. So at any width from 320 up, "Show me",
  the back arrow and "Next" each stay in one place through all seven, won or not.
- The marks under the sliders are brought up to date once the sliders have rested for 80 ms.
- Slow motion runs at one speed throughout the shared flight, so a steady pace looks steady.
- In the audience's mosaic, lone flight is gold, but as fine as the swing's trail.

### Back and the sliders

- One step for the browser's Back is one drag, one tap, one button, or one run of keys on one slider.
  A run ends when the focus leaves that slider, when something else changes the routine, or at Back
  or Forward. A pause doesn't end it.
- A drag reaches the address when it's let go, and is no step if it ends where it began.
- A tap or a sideways drag sets a slider, and the outcome follows the finger. A touch that turns out
  to be a scroll leaves the routine, the clock, the address, Back and Forward as they were, and play
  goes on. That holds for the time slider too. Until the browser can tell, the page shows the setting
  under the finger.
- Browsers limit how often an address may change, so the router paces it. After about 50 keys in 30 s
  it can lag by half a second. A Back or a reload within that loses the last keys, and two steps that
  begin within it become one.

### A miss

- A miss says how much farther that flyer would have had to reach, at the whole instant when they
  came nearest to catching. A tie goes to the earlier instant. The figure is rounded up to a
  centimeter, even from a fraction of a micrometer, and is in meters from 100 cm on.
- Only instants when longer arms would have made a catch count. Those are after the flyer's own
  release, before they land, and from their partner's release on. So a bar that's still held doesn't
  count, however near it comes, and the figure doesn't mention it.
- A flyer who is in the net by the time that their partner lets go has no such instant, and no reach
  would have helped. That reads just "misses", with nothing to press.
- Pressing the words stops the clock at that instant. It changes nothing else, and is no step for
  the browser's Back. It doesn't scroll, and "Close up" may leave that flyer out. "catches" can't be
  pressed.
- No control moves when a catch becomes a miss, or a figure gets longer.

### The ghosts

- "Ghosts" is off at first, and flipping it never moves or stops the clock. The address keeps it, as
  `ghosts=on`. The browser's Back and Forward leave it alone.
- At the second release, a ghost parts from each flyer, along the tangent to their arc and at their
  speed at that very moment. It takes the same step at every instant to the end, through bars and
  the net. So a flyer in the air is ½ × 9.81 × t² meters below it. Between two instants, both are
  drawn moving steadily. With no shared flight there are no ghosts.
- The audience's mosaic shows each ghost, and a plumb line to its flyer until they catch or land.
  Like an arc, its track is there at any time, and is lit as far as the clock.
- With the switch on, that mosaic draws back just enough to leave a meter above the highest ghost's
  middle, up to and including the first catch or landing. It never shows less than 11.3 m from the
  floor up. A routine has one scale, across and up, at any time. The tent shrinks with the rig, and
  night sky fills the rest. "Close up" is the same with ghosts as without.
- Its inscription gives the fall at the clock's instant, to the nearest centimeter, halves up. That
  and its title have room outside the picture, with the switch on or off. So no words cover a ghost,
  and a flip doesn't shift the layout.
- A press on a flyer takes the flyer. Any other takes a ghost if that or its track is nearer than
  any flyer or arc. The drag then keeps to the track, back to the second release at most.
- The traveling mosaic shows the partner's ghost where the viewer's ghost would see it, in a halo.
  It's behind the partner and the gold tiles, may leave the picture, and changes nothing else there.
- Reaching the caption "Switch it off", or its "Show me", turns the switch on. Leaving it, either
  way, puts the switch back as it was on arrival.

## What's proved

The proofs are about the numbers that the page works out. They leave out three things, which are
only tested:

- Turning those numbers into pictures and words, and all that the controls do.
- That each performance runs on until both have caught or landed, and no number overflows.
- Where the bars go, and how a flyer moves on a bar or in the net. The limits below on those two
  forces are proved. That they're the forces a flyer gets, and that a swing is a true pendulum's,
  aren't.

### The straight line

- Only gravity acts on a flyer in the air. Nothing is staged: each instant is what the physics makes
  of the one before.
- While both are falling, each sees the other take exactly the same step at every instant.
- While one is falling and the other holds a bar, that step changes at every instant. It also changes
  while both hold a bar, unless the two hang within 1.5° of parallel. Both rest on the rule that a
  grip is never under 1/20 g. That the path turns, and doesn't just change pace, is only tested.

### Catches and misses

- Each lets go on cue. At every later instant, a falling flyer is in the net if they've fallen that
  low, and otherwise catches the far bar if it's free and within 90 cm. Nobody lands or catches in any
  other way, and either lasts to the end.
- A flyer counts as catching just if they do.
- A miss has a figure just if the flyer had a chance. A chance is an instant when they would have
  caught the bar, had it been within 90 cm. The miss's instant is the chance when the bar was nearest,
  and the earliest in a tie.
- The figure is at least 1 cm, and is never too small: arms that much longer would reach the bar at
  that instant. A centimeter less wouldn't reach it at any chance.
- A bar pulls or pushes only along the line to its pivot, and at no more than 10 g on anyone who is a
  meter or more below that. It never pushes on anyone who is already moving away from the pivot.
- The net never pulls down, never speeds up or reverses a slide, and does nothing to anyone above
  it. It pushes up with at least the weight of anyone who is 25 cm or more down and still sinking.
  That it's soft is only tested.

### Hands, challenges and sliders

- The gap between their hands is the very least at any moment of the shared flight, rounded up to a
  micrometer. They're that close at the moment they pass. Between two instants, each is taken to see
  the other move steadily. Where the hands are on the flyers is only tested.
- "50 tiles" and "60 tiles" are met just if they share at least that many instants, "both catch" just
  if each does, and "hands brush" just if that gap is 12 cm or less. A challenge is won just if all
  its aims are met.
- A slider has one mark for each setting, which says who catches there. Changing one setting leaves
  the other three alone.
- Any routine that's written for the address reads back the same. Keeping the address up to date, for
  a reload or for Back, is only tested.

### The ghosts

- There are ghosts just if there's a shared flight. Each starts on its flyer at the second release,
  and takes the same step at every instant. That step is the mean of the flyer's steps just before and
  just after that, so it's along their tangent and at their speed.
- At each instant from then until they catch or land, a flyer is straight below their ghost, by
  exactly ½ × 9.81 × t² meters. So while both are falling, the falls are equal, and the ghosts see
  each other exactly as the flyers do.

### The mosaics

- The border has a tile for just those instants when both are in flight. They run unbroken from the
  second release.
- The two arcs and the partner's path have the performance's own places at each instant. Their broad
  gold tiles are for just the same instants as the border's.
- The traveling mosaic leaves a meter to spare around the middle of the whole gold line, for either
  viewer. Its height is the least that does, or 6.7 m if that's more.
- With ghosts, the top of the audience's mosaic is a meter or more above the middle of each, up to and
  including the first catch or landing. It's no higher than that needs, or 11.3 m if that's more.
- "Close up" uses neither of those heights, and may cut off the line or a ghost.

## What's only tested

**On all 1,147,041 routines** that the sliders allow, by test/every_routine.sh, which takes about
40 s on four cores. It runs the rules as native code, where the page runs them as JavaScript.

- Every routine keeps its agreed motion, tiles and catches, going by a recorded hash of them all.
- Each flyer, until they catch or land, and each bar, until it's caught, is within 6 mm of a
  separate model made of textbook pendulums and parabolas. The model agrees on who catches and when,
  unless 6 mm of reach would decide it. It agrees on the closest gap between hands to within 12 mm.
- Each miss's figure is that model's, to within 6 mm and the rounding up, and at its instant the model
  is within 6 mm of its own nearest. A chance within 6 mm of the net may count or not. The places that
  the mosaics draw for that instant have the flyer in the air, and that far short of the bar.
- Each ghost is within 2 cm of that model's, right to the end. Both are inside the audience's frame
  for the whole shared flight, and that frame keeps its shape and stands on the floor.
- The path turns, however slightly, at every instant after the start when one or both hold a bar,
  unless it's the one instant between a turn to the left and a turn to the right. Then its pace
  changes.
- Nobody passes a free bar within reach, even at the instant when they let go themselves.
- Everyone ends on the far bar or in the net, and stays over 80 cm above the floor. The net stops a
  miss at no more than 9 g. Nobody bounces out of it or slides to its end, and they finish within
  3 cm of their resting depth, at under 0.5 m/s. A swing never passes 3 g, nor a catch 10 g.
- Nobody ever has the speed to rise 4 cm above their own perch.
- Ropes keep their length, and a held bar stays within a meter of its flyer.
- The gold tiles are in a straight line, evenly spaced and inside the traveling mosaic's frame, for
  either viewer. At each whole instant, any arrow is inside the frame and clear of them.
- The moment they pass and the gap agree with ones that are worked out separately from the gold line.
- The border has room for every tile. The longest has 88.

**On chosen or generated cases.**

- The net stops any drop or swing from up to 10 m at under 10 g.
- Each caption's challenge can be won. The bends are large enough to see in those answers, and in
  the usual routine. The last second bows by over 15 cm in the fourth and seventh captions'
  answers, 11 cm in the sixth's, and 10 cm in the other two.
- All that's drawn, and the controls. Page tests read back the flyers, the bars, the ghosts, the
  tiles, the marks and the figures, compare places, gaps and speeds with ones worked out separately,
  and drag each mosaic to see that the others follow. After each of their events, the clock has to be
  within the performance. The backdrops and the figures' looks were only checked by eye.
- One pointer holds the clock at a time, and a drag takes the flyer that it begins on. It never stops
  short of the pointer, and reaches the start of any trail. A press on a ghost or its track takes
  that, unless a flyer is in the way.
- A press on a figure takes whoever is in front, going by the paths that are drawn and by what
  Chromium says is under the pointer. One beside them takes whoever is nearest, to within 10 cm, at
  any time.
- Back and Forward follow a plain model of the history, through mixtures of keys, drags by mouse and
  finger, pauses and buttons. A scroll from any slider or mosaic changes nothing, playing or paused.
  Touch was only tried as Chromium emulates it.
- At nine widths from 320 to 1280, no caption moves a control or a mosaic, won or not, and each can be
  read whole. At 390 by 844, all three mosaics are on the first screen for every caption.
- Each large mosaic's writing is outside its picture at five widths or more, and moving time shifts
  nothing. Their tilework fills them, and the page fits a screen of 1280 by 800. How quick the
  sliders are was only measured by hand.
- A press on a miss, by pointer, finger or keyboard, stops all three mosaics at its instant, and
  leaves the sliders, the switches, the caption, the address and Back alone. At 1280 by 800 and on a
  phone 320 wide, the figures can be read whole, and no control moves as they change.
- The halo is behind the partner and the gold tiles, and clear of the arrow's words.
- A routine survives a reload, and Back recovers one that a button has replaced. The Ghosts switch
  survives a reload, Back and Forward, and the third caption puts it back as it found it.

No rule is left to a check as the page runs, apart from Stet's own guards on ranges and overflow.

## The code

The page is in site/src. tools/inspector has the separate model, and the rules that are tried on
every routine.

| Part | Files |
|-|-|
| The rules | space, approach, physics, rig, scene, performance, miss, ghosts, dials, story, address |
| From a performance to shapes and words | point, motion, framing, arrow, handles, timeline, pose, netting, words |
| Laying tiles | tiles, backdrops, rings, figure |
| The one routine, its history and the one clock | show |
| The mosaics | audience, traveler, border, which share scrubber, trail, troupe, apparitions and tilework |
| The rest of the page | app, placard, sliders, outcome, transport, range |

The page uses Stet's look, icons and router. It leaves out extra/zoomable, since a drag there pans
the picture and here it has to move time; widgets/tabs, since the captions are read in order;
widgets/range_slider, which is for two thumbs; and widgets/shortcuts, since every control is a
native one with keys of its own.
