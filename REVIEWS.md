# Reviews

## 2027-01-09, at 4e5cf72

Points are in a board's own pixels, which on the stone's board are centimeters from its middle.

**Tried,** on the built page in Chromium: Balance on every preset, and the ticket's cases. About
2,700 random steps of drawing, touching up, dragging, − and +, chiseling and balancing, with the
track, the digs and the center of gravity worked out separately, and each run's link reopened.
Balance on about 700 Ls, Vs, Cs and crescents, with its refusals checked by a finer search. Also
Undo, Back, damaged links, scribbles of 4,000 points, two fingers, and windows from 320 to 2,560
wide. No panic, lost work or unflagged dig was seen, and no stone that Balance moved was off by more
than 0.5 cm.

### Bug: a door made from ground with a cliff loses its repeats when its axle comes back

- **Input:** Choose Breakers and press **+**, for 5 repeats of 1.86 m. Move the axle with the right
  arrow key, and press **Balance**, or the left arrow key.
- **Right answer:** 5 repeats of 1.86 m. The axle is back at (0, 0) in the same outline, and
  README.md says that a stone's repeats come from its symmetry. The Triangle gets its repeats back
  in the ticket's case 4, and so do the other five tracks, at every count from 2 to 8.
- **What it did:** The axle is at (0, 0), but the page says "1 repeat to a turn" and "One repeat
  9.30 m", and rules five like bumps off as "repeat 1". Another press says that it already balances,
  and **+** then gives "2 repeats", not 6. Breakers at 3 and 7 also falls to 1, and at 6 to 2.
- Drawn ground does it too. A stroke from (100, 100) to (280, 160) on the track's board has 5
  repeats, and digs at 2 places in each. After the same steps it has 1 repeat, and digs at 11.

### For the owner to decide

README.md allows each of these.

1. **Balance can cut away much of a stone that had no violet.** Draw an L through (−150, −150),
   (−80, −150), (−80, 80), (150, 80), (150, 150) and (−150, 150). Balance moves the axle up one arm,
   and 40% of the stone turns violet. With thinner arms it's 46%. The only word of it is the usual
   note, "Cut away 1 part". Should it warn, or refuse?
2. **Balance can say "There's no room for the axle" when there just is.** Draw a C of radius 150
   that's 70 wide and goes round 5 radians, from (0, 150) by way of the right. It's refused. With
   the axle dragged to (88.6, 13.9), a press balances it to 0.33 cm. That was 2 of 164 refusals, both
   on bands of that size.
3. **The chisel can take most of a stone, and doesn't say how much.** On the Boulder, Remove the
   thin wedge (0, 20), (15, 180), (−15, 180), and "Chisel it clear" takes 32% of what's left. On the
   Moon with its axle at (−40, 130) it takes 53%, and on one random stone it took 86%. Undo brings
   it back.
4. **A mistyped link can open another door, with no warning.** Of 122 one-character changes to a link
   to the Square, 20 opened, and 10 of those had a different stone.
