# Reviews

## 2027-01-09, at 4e5cf72

Points are in a board's own pixels, which on the stone's board are centimeters from its middle.

**Tried,** on the built page in Chromium: Balance on every preset, and the ticket's cases. About
2,700 random steps of drawing, touching up, dragging, − and +, chiseling and balancing, with the
track, the digs and the center of gravity worked out separately, and each run's link reopened.
Balance on about 700 Ls, Vs, Cs and crescents, with its refusals checked by a finer search. Also
Undo, Back, damaged links, scribbles of 4,000 points, two fingers, and windows from 320 to 2,560
wide. No panic, lost work or unflagged dig was seen, and no stone that Balance moved was off by more
than 0.5 cm.

### Bug: a door made from ground with a cliff loses its repeats when its axle comes back

- **Input:** Choose Breakers and press **+**, for 5 repeats of 1.86 m. Move the axle with the right
  arrow key, and press **Balance**, or the left arrow key.
- **Right answer:** 5 repeats of 1.86 m. The axle is back at (0, 0) in the same outline, and
  README.md says that a stone's repeats come from its symmetry. The Triangle gets its repeats back
  in the ticket's case 4, and so do the other five tracks, at every count from 2 to 8.
- **What it did:** The axle is at (0, 0), but the page says "1 repeat to a turn" and "One repeat
  9.30 m", and rules five like bumps off as "repeat 1". Another press says that it already balances,
  and **+** then gives "2 repeats", not 6. Breakers at 3 and 7 also falls to 1, and at 6 to 2.
- Drawn ground does it too. A stroke from (100, 100) to (280, 160) on the track's board has 5
  repeats, and digs at 2 places in each. After the same steps it has 1 repeat, and digs at 11.

### For the owner to decide

README.md allows each of these.

1. **Balance can cut away much of a stone that had no violet.** Draw an L through (−150, −150),
   (−80, −150), (−80, 80), (150, 80), (150, 150) and (−150, 150). Balance moves the axle up one arm,
   and 40% of the stone turns violet. With thinner arms it's 46%. The only word of it is the usual
   note, "Cut away 1 part". Should it warn, or refuse?
2. **Balance can say "There's no room for the axle" when there just is.** Draw a C of radius 150
   that's 70 wide and goes round 5 radians, from (0, 150) by way of the right. It's refused. With
   the axle dragged to (88.6, 13.9), a press balances it to 0.33 cm. That was 2 of 164 refusals, both
   on bands of that size.
3. **The chisel can take most of a stone, and doesn't say how much.** On the Boulder, Remove the
   thin wedge (0, 20), (15, 180), (−15, 180), and "Chisel it clear" takes 32% of what's left. On the
   Moon with its axle at (−40, 130) it takes 53%, and on one random stone it took 86%. Undo brings
   it back.
4. **A mistyped link can open another door, with no warning.** Of 122 one-character changes to a link
   to the Square, 20 opened, and 10 of those had a different stone.

## 2027-01-09, again, at d337c11

The code is as it was for the review above, so that review's bug is still open. A box is a stroke
round the rectangle with the two corners given. Rub the chalk off first.

**Tried,** on the built page in Chromium, where the last review didn't look:

- About 1,000 drawn grounds, each at three counts of repeats. The cutting plan's track was compared
  with the drawn line, sunk by a separate sum. The plan's flags, the messages about tilting and
  flattening, and the ends of the chalk's curves were checked too.
- About 1,900 touch-ups in copies, of doors made from ground, chiseled or drawn in copies. None lost
  a repeat, the chisel cured all 238 that it was given, and "Show me" always pointed into the stone.
- 120 links made by three earlier versions of the page, which all opened as they did, and one link
  cut short at every length.
- Strokes at the board's edge, open strokes, ground that loops or doubles back, and a needle of a
  stone that turns 30 times.
- Touch on a phone-sized window, the pointer's aim from 320 to 3,840 wide, shortcuts after the focus
  is lost, keys pressed as the address is written, and printing the plan to a PDF.

No panic or lost work was seen. Other browsers, a real phone and paper are still untried.

### Bug: Remove can't cut in from the edge of a stone that's within 8 cm of the board's edge

- **Input:** With Draw and 8 copies, draw a circle of radius 57 about (100, −100). It's a flower
  whose petals reach 1.98 m. With Remove and 1 copy, draw the box (120, −20), (210, 20), which starts
  in the right petal and runs out past its tip.
- **Right answer:** A slot 40 cm wide in that petal, with 1 repeat and 1.20–1.98 m. README.md says
  that Remove takes away all that its loop covers, and none of its four refusals applies. The same
  box, turned by 45° onto the next petal, gives just that.
- **What it did:** It refused, with "That would change nothing. Draw a loop that cuts in from the
  stone's edge.", which is what was drawn.
- It can also give a wrong stone, with no message. On the same flower, Remove the box (150, −70),
  (210, 0). A hook 25 cm long and 6 cm wide, which is inside the box, stays on the outline in violet.
- It doesn't need copies. With 1 copy, Draw the box (−195, −195), (195, 195), and Remove the box
  (100, −15), (210, 15). That's refused in the same way. A stone drawn at ±185 takes such a slot.

### For the owner to decide

1. **A narrow spike or notch is refused unless its stroke is closed.** On the Square, Add the stroke
   (−12, −110), (0, −170), (12, −110). While it's drawn, it's shown as a shaded spike that stands in
   the stone. It's then refused, with "Draw a loop that's partly on the stone and partly off."
   Remove refuses the notch (−12, −135), (0, −75), (12, −135) too. Both work if the stroke goes back
   to its start. README.md's rule for tails may allow this, though these ends are 24 cm apart, and
   never cross. Should a touch-up be the loop that was shown?
2. **On a phone, "Show me" seems to do nothing.** At 390 by 740, choose the Triangle, scroll down to
   the button, and press it. The cave and its magnifier are off the top of the screen, and the page
   neither scrolls nor says so.
3. **The plan may not print at 1:40.** The Hills' plan is 222 mm wide, and Chromium shrinks it to
   about 1:46 on upright A4. The stone still fits its track, but the sheet has no scale to check by.
