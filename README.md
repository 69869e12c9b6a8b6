# The Moment They Pass

Galla and Teo have swapped trapezes every night for thirty years, and only ever meet in the air.
This page lets you discover that while both are falling, each sees the other float by in a perfectly
straight line.

You set how high each starts and when each lets go, and those four settings are a *routine*. Three
mosaics show it. The audience's has two arcs, the traveling one moves with a flyer, and a border has
a tile for each instant of *shared flight*, when both are in the air. Dragging any mosaic moves time
in all three. "Ghosts" shows where each would go without gravity. Seven captions lead you to lengthen
the border, and to make their hands brush while both still catch.

## Running it

The page is written in Stet, and serving it needs Node 22.15 or later.

    stet run --watch

Open <http://127.0.0.1:8080/?routine=95-98-80-100>. The border reads "In the air together: 60 tiles,
1.20 s". Their hands are "49 cm apart", Galla "catches", and Teo "misses by 6 cm". Press those last
words, and the clock goes from 2.20 s to 2.92 s, when he came nearest to the bar.

    stet test              # runs the tests, some of them in Chromium
    stet test --scripts    # also plays every routine
    stet prove             # proves the claims
    stet release           # writes the site to site/dist

## The rules

SPEC.md is a short brief. These are the owner's later rules and the page's own choices.

### The rig and the physics

- The tent is 29.6 m wide and 11.3 m high, with a net at 2 m. The trapezes hang from 10.5 m, 6.6 m
  to each side of the middle. Galla's is 5.3 m long, and Teo's is 5.9 m.
- Each flyer starts from 7.5 to 9.5 m, in steps of 0.1 m, and lets go at 1.50 to 2.50 s, in steps of
  one *instant*, which is 1/50 s.
- The physics counts in whole micrometers, with gravity of 9.81 m/s² and no air. It moves each flyer
  by the forces on that flyer alone, and never aims for a line.
- A flyer is a point at their middle, and swings as a pendulum, 90 cm beyond the bar. Their limbs are
  only drawn. The two pass side by side, so they can overlap in a picture, and don't collide.
- A bar weighs next to nothing. A held one isn't quite in line with its flyer, whose limbs are slow
  to turn. At each instant it keeps 4/5 of its offset from them, and goes to the nearest point that
  its ropes allow. So their own bar runs up to 10 cm ahead of them, which can decide their partner's
  catch. Once it's let go, it swings on with a third of its speed.
- Ropes are rigid and never go slack, since the brief has the line bend as soon as a bar is held. So
  they may push, at up to 10 g, on a flyer who catches while moving toward the pivot.

### Catches, misses and hands

- A flyer catches the far bar as soon as it's within 90 cm, if their partner has left it, even at
  that very instant. Their arms then brake them out to full stretch, with at least 1/20 g and at most
  10 g. Otherwise they fall into the net, which is a damped spring.
- A *chance* is a whole instant when longer arms would have made a catch. It's after the flyer's own
  release, before they land, and from their partner's release on. So a bar that's still held doesn't
  count, however near it comes, and isn't mentioned.
- A miss says how much farther the flyer had to reach at their nearest chance, or the earlier one in
  a tie. That's rounded up to a centimeter, even from a fraction of a micrometer, and is in meters
  from 100 cm on.
- Pressing those words stops the clock at that instant. It changes nothing else, and doesn't scroll.
  A flyer with no chance reads just "misses". Neither that nor "catches" can be pressed.
- The *moment they pass* is when their hands are closest, from the second release up to the first
  catch or landing, however near they're drawn at other times. They brush, with a spark, just if
  that gap is 12 cm or less. A wider one is rounded up to a centimeter.

### The ghosts

- At the second release, a ghost parts from each flyer, along the tangent to their arc and at their
  speed. It takes the same step at every instant to the end, through bars and the net, so a flyer in
  the air is ½ × 9.81 × t² meters below it. Between two instants, both are drawn moving steadily.
  With no shared flight there are no ghosts.
- The audience's mosaic shows each ghost, with a plumb line to its flyer until they catch or land.
  Like an arc, its *track* is always there, and is lit as far as the clock. The inscription gives the
  fall at the clock's instant, to the nearest centimeter, halves up.
- The traveling mosaic shows the partner's ghost where the viewer's ghost would see it, in a halo.
  It's behind the partner and the gold tiles, may leave the picture, and changes nothing else there.
- The switch is off at first, and flipping it never moves or stops the clock. Reaching the caption
  "Switch it off", or its "Show me", turns it on. Leaving that caption, either way, puts it back as
  it was on arrival.

### What the mosaics show

- Each large mosaic has one scale for a routine, across and up, at any time and for either viewer.
- The audience's mosaic shows the tent, with lone flight in gold as fine as the swing's trail. With
  ghosts, it draws back just enough to leave a meter above the highest one's middle, up to and
  including the first catch or landing. It never shows less than 11.3 m from the floor up. The tent
  shrinks with the rig, and night sky fills the rest.
- The traveling mosaic keeps the viewer in the middle, and draws back just enough to leave a meter on
  every side of the gold line. It never shows less than 20.8 m by 6.7 m, and shows that when there's
  no shared flight. Its tilework keeps its size and fills the picture, with pale rings 2 m apart.
- "Close up" shows 14.8 m across for the audience and 13 m for the traveler, whatever the routine and
  the ghosts. It may cut off the line, a ghost or a flyer who misses.
- An arrow points to a partner who is over 40 cm beyond the traveling mosaic's edge. It steps aside
  for the gold line, except close up.
- A bend is never exaggerated, even where it's too slight to see. So while a bar is held and nobody
  is in the net, the inscription also gives the partner's pace over the instant just gone, as the
  viewer sees it. That's 0.0 m/s at the start.

### What a press takes

In the audience's mosaic, close up or not, the first of these that applies decides a press.

1. A press on a flyer's figure takes the one who is seen there. Teo is drawn in front, and a figure
   includes its dark outline, which reaches 4.5 cm beyond its tiles.
2. A press takes a ghost if that or its track is nearer than the other ghost, and than any flyer or
   arc. Galla's wins a tie between ghosts. For this choice, each tile of a figure counts as the
   circle through its corners. A flyer also has 4.5 cm of room beyond those circles, where no ghost
   can be taken.
3. Any other press takes the flyer whose figure or trail is nearest. Only where both are equally
   near, to within 10 cm, does the one that's nearer in time win. A figure is at the clock's own
   time, and a trail is measured to the line down its middle.

A drag keeps to what it took, and goes to the place on that trail that's nearest the pointer. It can
go back to 0.00 s, or on a ghost's track to the second release. Where a trail passes one spot twice,
it keeps to the stretch that's nearer in time.

### The clock and the sliders

- Opening or changing a routine stops the clock at the moment they pass, or at the second release if
  there's no shared flight, though "Show me" then plays it from the top. Play and the time slider
  also work from the keyboard.
- "Slow in the air" runs at one speed throughout the shared flight, so a steady pace looks steady.
- A tap or a sideways drag sets a slider, and the outcome follows the finger. The marks under the
  sliders say who would catch at each setting, and are updated after a rest of 80 ms.
- One pointer holds the clock at a time. A steep drag by finger on any mosaic or slider scrolls the
  page. It leaves the routine, the clock, the address, Back and Forward as they were, and play goes
  on. Until the browser can tell that it's a scroll, the page shows the setting under the finger.

### The address and Back

- The address keeps the routine, so you can send it to someone. It has Galla's height in tenths of a
  meter and her release in instants, and then Teo's. The usual routine is `?routine=95-98-86-100`,
  and one that's missing, damaged or out of range opens as that.
- The address also keeps "Ghosts", as `&ghosts=on`, but not the clock, the caption, the viewer or the
  other switches. Back and Forward change the routine, and leave "Ghosts" alone.
- One step for Back is one drag, one tap, one button, or one run of keys on one slider. A run ends
  when the focus leaves that slider, when something else changes the routine, or at Back or Forward.
  A pause doesn't end it.
- A drag reaches the address when it's let go. A drag or a button that leaves the routine as it was
  is no step, and nor is a press on a miss.

### The layout

- The large mosaics' titles, inscriptions and button are outside the pictures, so no words cover a
  gold tile or a ghost.
- Neither moving time nor flipping "Ghosts" shifts the layout. No control moves when a catch becomes
  a miss, or a miss's figure gets longer.
- The placard is always as high as its longest caption needs. So at any width from 320 up, "Show me",
  the back arrow and "Next" stay in place through all seven, won or not.

## What's proved, and what's only tested

The straight line is proved, as are the rules for catches, misses, brushes and ghosts, and the
numbers behind the tiles and the frames. Three things are only tested:

- Tests check how those numbers become pictures and words, and all that the controls do.
- A script checks on every routine that it runs until both have caught or landed, and that no number
  overflows.
- That script also checks where the bars go, and how a flyer moves on a bar or in the net. The limits
  below on those two forces are proved, but not that they're the forces a flyer gets, or that a swing
  is a true pendulum's.

No rule is left to a check as the page runs, apart from Stet's own guards on ranges and overflow.

### Proved

- **The straight line.** Each instant is what the physics makes of the one before, and only gravity
  acts on a flyer in the air. While both are falling, each sees the other take exactly the same step
  at every instant. That step changes at every instant while one falls and the other holds a bar, and
  while both hold one, unless they hang within 1.5° of parallel. Those changes rest on the rule that
  a grip is never under 1/20 g. That the path turns, and doesn't just change pace, is only tested.
- **Catches.** Each lets go on cue. At every later instant, a falling flyer is in the net if they've
  fallen that low, and otherwise catches the far bar if it's free and within 90 cm. Nobody lands or
  catches in any other way, and either lasts to the end. A flyer counts as catching just if they do.
- **Misses.** A miss has a figure just if the flyer had a chance, and its instant is the nearest
  chance, or the earliest in a tie. The figure is at least 1 cm. Arms that much longer would reach
  the bar then, and a centimeter less wouldn't reach it at any chance.
- **The bar.** It pulls or pushes only along the line to its pivot, and at no more than 10 g on
  anyone a meter or more below that. It never pushes on anyone who is moving away from the pivot.
- **The net.** It never pulls down, never speeds up or reverses a slide, and does nothing to anyone
  above it. It bears at least the weight of anyone who is 25 cm or more down and still sinking.
- **Hands.** The gap is the very least at any moment of the shared flight, rounded up to a
  micrometer, and they're that close at the moment they pass. Between two instants, each is taken to
  see the other move steadily. Where the hands are on the flyers is only tested.
- **Challenges.** "50 tiles" and "60 tiles" are met just if they share at least that many instants,
  "both catch" just if each does, and "hands brush" just if the gap is 12 cm or less. A challenge is
  won just if all its aims are met.
- **Settings.** A slider has one mark for each setting, which says who catches there. Changing one
  setting leaves the other three alone. Any routine that's written for the address reads back the
  same.
- **Ghosts.** There are ghosts just if there's a shared flight. Each starts on its flyer at the
  second release, and its steady step is the mean of the flyer's steps just before and after that.
  At each instant until they catch or land, a flyer is exactly ½ × 9.81 × t² meters straight below
  their ghost. So while both fall, the ghosts see each other exactly as the flyers do.
- **Tiles.** The border has a tile for just the instants of shared flight, which run unbroken from
  the second release. The two arcs and the partner's path have the performance's own places, and
  their broad gold tiles are for just the same instants.
- **Frames.** The traveling mosaic's height is the least that leaves a meter around the middle of the
  whole gold line, for either viewer, or 6.7 m if that's more. With ghosts, the audience's is the
  least that leaves a meter above the middle of each, up to and including the first catch or landing,
  or 11.3 m if that's more. Making a frame of each height is only tested, and "Close up" uses neither.

### Tested on all 1,147,041 routines

test/every_routine.sh takes about 40 s on four cores. It runs the rules as native code, where the
page runs them as JavaScript.

- Every routine keeps its agreed motion, tiles and catches, going by a recorded hash.
- A separate model of textbook pendulums and parabolas agrees to within 6 mm on each flyer until they
  catch or land, each bar until it's caught, and each miss before its rounding. It agrees on who
  catches, when, and which chance is nearest, unless 6 mm would decide it. It's within 12 mm on the
  gap between hands, and 2 cm on the ghosts.
- At a miss's instant, the places that are drawn have the flyer in the air, and that far short.
  Nobody passes a free bar within reach, even at the instant when they let go.
- After the start, the path turns at every instant when a bar is held, except for the one between a
  left turn and a right turn, when its pace changes.
- Everyone ends on the far bar or in the net, and stays over 80 cm above the floor. A swing never
  passes 3 g, a catch 10 g, or the net 9 g. Nobody bounces out of it or slides to its end, and they
  finish within 3 cm of their resting depth, at under 0.5 m/s.
- Nobody has the speed to rise 4 cm above their own perch. Ropes keep their length, and a held bar
  stays within a meter of its flyer.
- For either viewer, the gold tiles are straight, evenly spaced and inside the frame, and at each
  whole instant any arrow is inside it and clear of them. The moment they pass and the gap agree with
  that line.
- The audience's frame keeps its shape, stands on the floor, and holds both ghosts for the whole
  shared flight. The border has room for every tile, and the longest has 88.

### Tested on chosen or generated cases

- The net stops any drop or swing from up to 10 m at under 10 g.
- Each caption's challenge can be won, and the bends can be seen in those answers and the usual
  routine. The last second bows by over 15 cm in the fourth and seventh captions' answers, 11 cm in
  the sixth's, and 10 cm in the other two.
- Page tests read back what's drawn, compare it with places, gaps and speeds that were worked out
  separately, and drag each mosaic to see that the others follow. After each event, the clock has to
  be within the performance.
- Presses are checked against the paths that are drawn, and what Chromium says is under the pointer.
  Drags, scrolls, second fingers and presses on a miss are tried on the page.
- Back and Forward follow a plain model of the history, through mixtures of keys, drags, pauses,
  buttons and reloads. "Ghosts" is tried with reloads, Back, Forward and its caption.
- The captions are tried at nine widths from 320 to 1280, the mosaics' writing at five or more, and
  the misses' figures at 320 and 1280. The page fits 1280 by 800, and at 390 by 844 all three mosaics
  are on the first screen.

The backdrops and the figures' looks were only checked by eye, and the sliders' speed by hand.

## Limits

- Stet's pages are experimental. This one has only been tried in Chromium, and touch only as Chromium
  emulates it.
- Browsers limit how often an address may change, so after about 50 keys in 30 s it can lag by half a
  second. A Back or a reload within that loses the last keys, and two steps that begin within it
  become one.
- In high contrast, with forced colors, the sliders have no marks. The aims' boxes stay empty too, so
  an aim that's met looks unmet.
- The fit depends on the fonts. With only the DejaVu fonts, which are wide, the page is 811 to 827 px
  high at 1280 by 800. At 390 by 844 on 95-98-80-100, the time slider then shifts by 8 px as time
  moves.
- Since limbs are only drawn, a near miss may look like a touch.

## The code

The page is in site/src. tools/inspector has the separate model, and the rules that are tried on
every routine.

| Part | Files |
|-|-|
| The rules | space, approach, physics, rig, scene, performance, miss, ghosts, dials, story, address |
| From a performance to shapes and words | point, motion, tent_size, framing, arrow, handles, timeline, pose, netting, words |
| Laying tiles | tiles, backdrops, rings, figure |
| The one routine and the one clock | show |
| The pointer that holds the clock | grip |
| Back and the address | history, address_bar |
| The mosaics | audience, traveler, border, which share scrubber, trail, troupe, apparitions and tilework |
| The rest of the page | app, placard, sliders, outcome, transport, range |
| The page tests' helpers | driving.tests works the page, reading.tests reads it back, and samples.tests has the ranges of generated inputs |

The page uses Stet's look, icons and router. It leaves out extra/zoomable, since a drag there pans
the picture and here it has to move time; widgets/tabs, since the captions are read in order;
widgets/range_slider, which is for two thumbs; and widgets/shortcuts, since every control is a
native one with keys of its own.
