# Reviews

## 2027-01-08, of commit 5e7488a

Three bugs, all in the controls. None was found in the motion, the tiles, the catches or the figures.

### What was tried

All of it was on the built page in Chromium, unless it says native.

- 3,760 routines, read back from the page. Most were random, and the rest were the sliders' corners,
  misses by 1 cm, brushes, gaps of 13 cm and borders of one or two tiles. The words, the tiles and the
  last places match native code. The gold line is straight, even and in the frame. A press on a miss
  shows its figure in both large mosaics, and the plumb line then is ½ × 9.81 × t².
- 700 random clicks, double clicks, drags, keys, Backs, Forwards and reloads, with no panic. Also
  drags by touch, damaged addresses, leaving the site and coming back, and a change during play.
- About 80 window sizes from 320 to 2560 wide, for either viewer. No control moved with the time or
  the routine, and no inscription overflowed.
- Natively, on every routine: presses on the traveling mosaic's gold line, which all went to the tile
  that was pressed, and misses between two instants. There, 155 come within reach, by 3 mm at most.

### Bugs, worst first

**1. From the keyboard, Back undoes every slider's changes at once, and a winning routine is lost.**

- Input: open `/`, and use only the keyboard. On "Galla lets go at", press Right 5 times. Tab, and
  press Right 8 times. Tab, and press Right 6 times. That's 95-103-94-106, which wins the encore. Wait
  40 s. Press Shift+Tab twice, to "Galla lets go at", and press Home. Then go Back in the browser.
- Right answer: 95-103-94-106. README.md says that Back undoes a change to the routine, and the last
  change was to another slider, long after. With a mouse, each drag is a step of its own.
- What it did: Back gave the usual routine, 95-98-86-100, and Forward gave 95-75-94-106. The winning
  routine was nowhere in the history.

**2. In the audience's mosaic, a press squarely on one flyer's trail can take the other flyer.**

- Input: at 1280 by 800, open `/?routine=93-110-91-99`, the fourth caption's answer, and set the time
  to 0.00 s. Click at (594, 252). That's the middle of Teo's gold tile for 3.32 s, just below where
  his arc crosses Galla's swing.
- Right answer: 3.32 s, with Teo under the pointer. README.md says that a drag goes to the place on a
  trail that's nearest the pointer. Its exception is for one trail that passes a spot twice, and here
  the other flyer's trail is 37 cm away.
- What it did: it went to 1.40 s, with Galla on her own bar and no gold tile lit.
- The usual routine has it too. From 0.00 s, press at (1027, 242), on Galla's trail at 3.58 s and 51 cm
  from Teo's. It shows 1.36 s. Drag back along her trail to her tile for 2.80 s, and time runs forward,
  to 2.08 s, with neither flyer under the pointer.

**3. A reload just after a drag loses the end of the drag.** It has to come within half a second, so
this is a small one.

- Input: open `/`. Drag "Teo lets go at" to its left end, and then in one sweep to its right end,
  2.50 s. Reload 0.1 s after letting go.
- Right answer: 95-98-86-125. README.md says that the address keeps your routine.
- What it did: it opened 95-98-86-122, and 95-98-86-124 after a wait of 0.3 s. After 0.5 s it was right.
  Back and then Forward do the same: a drag that ended at 1.50 s came back as 1.80 s.

### For the owner to decide

- **On a small phone, a press on a miss may show nothing.** At 320 by 568, open 95-98-80-100 and scroll
  just far enough to press "misses by 6 cm". All three mosaics are above the screen, and stay there. At
  375 by 667, the traveling mosaic is in view and the audience's isn't. Should a press scroll to them?
- **With "Close up" on, a press on a miss may not show the flyer.** On 95-98-86-80, press "misses by
  3.52 m", and Teo is outside both pictures. The audience's close-up leaves out the middle of a flyer
  who misses on 301,681 routines, and on 6,981 of them that miss is under a meter.
- **On 36,792 routines, a miss has no figure,** since the flyer has landed before the far bar is free.
  Galla on 95-77-95-125 reads just "misses", so the visitor isn't told that Teo lets go too late.
- **A figure doesn't say when the far bar was still held.** On 95-92-77-125, Galla passes 58 cm from
  Teo's bar, well within reach, before he lets go. She "misses by 1 cm". There are 425 such misses.
- **On a phone, a scroll that starts on a slider changes the routine.** At 390 by 800, a swipe straight
  down from the left of "Teo lets go at" scrolled the page, and also moved it from 2.00 s to 1.58 s.
  That's how Chromium's sliders behave, but the mosaics put time back after a scroll.

## 2027-01-08, a second look, of commit 8eb45b0

One small bug, in dragging. The code hasn't changed since the review above, so its three still stand.

### What was tried

This looked where that review didn't. It was on the built page in Chromium, unless it says otherwise.

- All 1,147,041 routines as JavaScript in Chromium, by a scratch page that calls the same rules. None
  panicked. A hash of the last places, tile counts, gaps, misses, frames and inscriptions matches
  native code's.
- Presses all over both flyers' figures, where they're nearest each other, on nine routines. Also
  touches that begin on the spark, the arrow, the halo or a plumb line. None left the clock held.
- Natively, on twelve routines: a pointer that follows each trail from end to end, both ways, and a
  press on each of its tiles. Time only went astray where a trail doubles back, as README.md allows.
- Seven quick Backs with Ghosts on, a new change after Back, a button just after a drag, and coming
  back from another page with the browser's page cache on and off. No routine was lost.
- Play on a processor slowed up to six times, a tab frozen during play, and 1,500 changes of routine,
  which left no leak to speak of.
- All seven captions at ten window sizes. Also larger text, other fonts, and high contrast.

### The bug

**Where the flyers overlap, a press on Teo takes Galla, who is hidden behind him there.**

- Input: at 1280 by 800, open `/?routine=93-98-91-104`, the fifth caption's answer, and set the time
  to 2.36 s. In the audience's mosaic, press at (804, 135). That's Teo's raised hand, drawn in front of
  Galla. Drag forward along his arc to (735, 137), his tile for 2.76 s.
- Right answer: 2.76 s, with Teo under the pointer. README.md says that a press on a flyer takes the
  flyer, and that a drag takes the flyer that it begins on. The same drag from lower on that arm, at
  (795, 146), does give 2.76 s.
- What it did: time ran backward, to 2.06 s, and Teo moved away from the pointer.
- It happens close up too, and on the sixth and seventh captions' answers. On 86-98-95-100 at 2.34 s,
  14 of 88 evenly spread presses on Teo took Galla. No press on Galla took Teo. Unlike bug 2 above,
  the press is on a figure, not on a trail.

### For the owner to decide

- **A press on a near miss can show what looks like a catch.** On 75-96-83-98, press Teo's "misses by
  6 cm". He's drawn with his hand on Galla's bar. On 883 routines, all misses of 6 cm or less, the bar
  covers the middle of the hand at that instant. The figure is right, and limbs are only drawn, but
  should the picture show a gap?
- **Hands can be drawn touching while the page says that they're meters apart.** On 95-90-92-125 they
  meet at 2.16 s, while Teo is on his bar, and "Their hands" reads "436 cm apart". Only the shared
  flight counts, but the page doesn't say so. On 30,537 routines with no brush, the drawn hands come
  within 10 cm. Both catch on none of those, so no challenge is affected.
- **A finger can't drag a flyer down from their perch.** At 390 by 844 and 0.00 s, put a finger on
  either flyer and follow their arc. It starts steeply, so it's taken for a scroll, and the clock ends
  at 0.00 s. A mouse can do it. Sideways drags by finger work.
- **On a phone, "Next" moves from under the finger.** At 390 by 844, it drops 53 px from the third
  caption to the fourth. Six taps on one spot get no farther than "4 of 7".
- **In high contrast, the sliders have no marks, and an aim that's met looks unmet.** With forced
  colors, the encore's answer shows its praise under three empty boxes, and the page still says "The
  marks show who would reach the far bar".
- **The fit depends on the fonts.** With only the DejaVu fonts, which are wide, the page is 811 to
  827 px high at 1280 by 800. At 390 by 844 on 95-98-80-100, the time slider shifts by 8 px as time
  moves. Of the five fonts that the page names, only Liberation Serif was here to try.
