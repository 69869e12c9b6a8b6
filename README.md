# The Moment They Pass

Galla and Teo have swapped trapezes every night for thirty years, and only ever meet in the air.
This page shows their exchange in three mosaics. The audience sees two arcs. Each flyer sees the
other float by in a straight line. And a border has one tile for each instant that both are in
flight.

Set how high each starts and when each lets go. Drag any mosaic to move time in all three, or use
Play and the time slider, which also work from the keyboard. Six captions lead you to lengthen the
border, and to make their hands brush while both still catch. The marks under a slider say who would
catch at each setting, and the address keeps your routine, so you can send it to someone.

It's written in Stet, whose pages are experimental. This one has only been tried in Chromium.

    stet run --watch    # serves the page, and needs Node 22.15 or later
    stet test           # runs the tests, some of them in Chromium
    stet prove          # proves the claims
    stet release        # writes the site to site/dist

## The rules

The brief leaves these open, so they're the page's own choices.

- An instant is 1/50 s. The physics counts in whole micrometers, with gravity of 9.81 m/s² and no
  air. It moves each flyer by the forces on that flyer alone, and never aims for a line.
- A flyer is a point at their middle, and swings as a pendulum. Their limbs are only drawn. The two
  pass side by side, so they can overlap in a picture, and don't collide.
- A bar weighs next to nothing, and its ropes are rigid. A held bar isn't quite in line with its
  flyer, whose limbs are slow to turn. At each instant it keeps 4/5 of its offset from them, and goes
  to the nearest point that its ropes allow. So their own bar runs up to 10 cm ahead of them, which
  can decide their partner's catch.
- Letting go checks a bar, and it swings on with a third of its speed.
- A flyer catches the far bar as soon as it's within 90 cm, if their partner has left it, even at
  that very instant. Their arms then act as a damped spring, which gives way at 10 g. Otherwise they
  fall into the net, which is another damped spring.
- Hands brush if they come within 12 cm while both are in flight. That's measured ten times an
  instant.
- Slow motion runs at one speed throughout the shared flight, so a steady pace looks steady.

## What's proved

These hold for any step or performance that's worked out without a number overflowing.

- While both are falling, each sees the other take exactly the same step at every instant.
- While one is falling and the other holds a bar, that step changes at every instant.
- Only gravity acts on a flyer in the air, and each instant of a performance is what the physics
  makes of the one before.
- Each lets go on cue. From the next instant, they catch the far bar as soon as it's free and within
  90 cm, or are in the net as soon as they've fallen that low. Nobody does either any sooner, or
  slips out afterward.
- The list that the border is drawn from has exactly the instants when both are in flight.
- The pass that's reported has the least of the measured gaps between their hands.
- Changing one setting of a routine leaves the other three alone, and "both catch" is never met
  when someone ends in the net.

## What's only tested

- On generated routines: flights are within 3 cm of a textbook pendulum and parabola; the path
  turns, and doesn't just change pace, where the line meets a held bar; ropes don't stretch; and
  everyone ends on the far bar or in the net, well above the floor. These four were also run once,
  by hand, on all 1,147,041 routines that the sliders allow.
- The net stops a straight drop from up to 10 m at under 10 g.
- The measuring of the gap between hands, and that each caption's challenge can be won.
- All that's drawn, and the controls. Page tests read back the flyers, the tiles and the figures,
  compare places, gaps and speeds with ones worked out separately, and drag each mosaic to see that
  the others follow. The backdrops and the flyers' looks were only checked by eye.

## The code

It's all in site/src.

| Part | Files |
|-|-|
| The rules | space, physics, rig, scene, performance, dials, story, address |
| From a performance to shapes and words | point, motion, timeline, pose, netting, words |
| Laying tiles | tiles, backdrops, figure |
| The one routine and the one clock | show |
| The mosaics | audience, traveler, border, which share scrubber, trail, troupe and tilework |
| The rest of the page | app, placard, sliders, outcome, transport |

The page uses Stet's look, icons and router. It leaves out extra/zoomable, since a drag there pans
the picture and here it has to move time; widgets/tabs, since the captions are read in order;
widgets/range_slider, which is for two thumbs; and widgets/shortcuts, since every control is a
native one with keys of its own.
