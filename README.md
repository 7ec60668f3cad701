# A Road for Any Wheel

Draw a lumpy stone door, and get the one bumpy track on which it rolls with its axle level. Or draw
the track, and get the door.

    stet run --watch    # serves the page at http://127.0.0.1:8080
    stet test --scripts
    stet prove

It's written in Stet, whose pages are experimental. It has only been tried in Chromium.

## Using it

- **Draw a loop** on the stone's board, and **drag the axle**. The track and the border follow.
- **Balance** moves the axle to the stone's center of gravity, so that the door is easy to push and
  stays where it's left.
- **Add** and **Remove** touch the stone up with a loop, where **Draw** makes a new one. With 2 to 8
  **Copies**, the loop is used that many times, turned by equal steps round the axle, or for Draw
  round the board's middle. The page opens with Draw and 1 copy, and these choices are no part of a
  link or of Undo.
- **Draw a stretch of ground** on the track's board. It's sunk until a wheel closes over it. The
  **−** and **+** buttons keep the bumps, and find the stone that covers 1 to 8 of them in a turn.
- **Tap the stone** to stick chalk on it. Drag a point past the rim to put it on a peg, which makes
  wider loops, and tap it to rub it off.
- **Roll the door** with the button or the slider, or push it.
- **Violet** is what was corrected, and a **red flag** is a dig. "Show me" magnifies the thickest
  overlap, and scrolls the scene wholly into view if it isn't. The scene is never taller than the
  window. "Chisel it clear" trims the stone until there are no digs, and a passing message says how
  much that took. It goes by the area of the stone that rolls, without its violet parts, to the
  nearest whole percent, and says "less than 1%" in place of 0.
- The design is kept in the page's address, a fifth of a second after its last change, so **Copy
  link** shares it. **Cutting plan** downloads the stone and its track as an SVG, with any digs
  flagged.

The arrow keys move the axle or a chalk point that has the focus, Escape abandons a stroke or a
drag, and Ctrl+Z undoes up to 200 steps since the page was loaded.

## The rules

A stone is kept as 840 spokes round its axle, so it can't have an overhang. No proof rules out a
panic, or a needless refusal of a drawing, a touch-up, the chisel or Balance. Those are only tested.
So is all that's drawn on the screen, with the chalk's curves, the border, the cutting plan, the
figures, the messages and the controls.

| Rule | Proved | Only tested |
|-|-|-|
| The axle stays level, and the stone doesn't slip. | Wherever the door has rolled to, the track is exactly as far below the axle as the rim is. From one spoke to the next, the door moves forward in proportion to their mean length. It stands within 0.1 mm of where it was rolled to. This covers 1 km each way. | That the forward step has the right scale, that nothing slips between two spokes, and the angle that the stone is drawn at. |
| One turn covers a whole number of repeats. | The track repeats, and one turn covers exactly the stone's number of repeats. Given a stone's spokes, that's the largest number, up to 8, at which every lobe is within 2 mm of the first. | That a symmetric outline gives spokes that are so alike. At a cliff it may not, unless the page has the stone's copies on record. |
| Moving the axle away and back never costs a door its repeats. | After any number of moves, an axle that's put back just where it was gives at least the repeats that the door had. | That the move back is allowed, that a key or Balance lands on that very place, and that a door from ground gets its repeats back if an older link has its axle away. |
| Drawn ground is sunk until its wheel closes. | The wheel has the repeats that were asked for, and a longest radius of exactly 1.70 m. The search for the depth stops just where its estimate of the turn first fits its goal. | That the estimate and the goal are right, and that the wheel's track is the ground that was drawn. |
| A stone is all that its stroke encloses. | Nothing. | All of it. |
| What an overhang hides is corrected, and shown in violet. | Of the edges that a spoke is found to cross, the nearest is taken. | Finding those edges, and all that's violet. |
| Any place where the stone would dig in is flagged. | A door's digs are never left over from another door. Joining dug points into stretches drops none and adds none. | Finding the digs. |
| Chiseling only takes stone away. | The result is **checked on every call**, and it's proved that none is used unless it passes: no digs are found, it has the same axle and no fewer repeats, and no spoke is more than 3 mm longer. | That a cure is found. Nothing limits how much comes off, which can be more than half of the stone. The message that says how much is only tested too. |
| A touch-up changes only what was drawn over. | The axle stays where it was, to the nearest 0.2 mm. On the same axle, so does every chalk. | All about the outline. |
| Remove leaves no stone inside its loop, anywhere on the board, apart from rounded corners and filled hollows. | Nothing. | All of it. |
| N copies give at least N repeats. | A stone that's drawn with N copies has at least N repeats, and its axle at the board's middle. If the page has a stone on record as N copies round its axle, or a multiple of N, it has at least N repeats after a touch-up with N. | That the page keeps that record, that it sees the symmetry of any other stone, such as a preset, and that the outline's copies are alike. |
| Balance centers the weight, and keeps the outline. | Whenever it moves the axle, the new stone's center of gravity, as the page works it out, is within 0.5 cm of the axle. The outline is the same, though that of a door made from ground is rounded to 0.2 mm. An axle that's within 0.1 cm isn't moved. | Working out that center, and that a second press leaves the axle there. Violet parts aren't weighed, and Balance may turn more of the outline violet. |
| A link gives back its design. | The link to any door that the page shows opens as that same design. A link that opens makes a door. | That the address is kept up to date, and that a link that's cut short is refused. A stone is **checked** as it's made, and refused if it wouldn't fit a link. |

### How the rest is tested

- **Rolling** is compared with the textbook tracks of a square and an ellipse.
- **What a stroke encloses** is compared with a flood from the outside, on generated tangles, to
  within 7 cm. One old link and three plain strokes have to give the stones that they always did.
- **Violet** has to mark every hidden stretch of 2.5 cm on generated scribbles, and nothing that's
  in view. Every point of a thorn or a spike has to be within 5 cm of the rim or the track, or else
  be violet. A stroke that closes has to keep all but short tails.
- **Digs** are compared with a slow, plain search, on generated stones with thorns, notches and
  cliffs. Each overlap deeper than 1/170 of the longest radius has to be flagged, and a sample of
  the flagged points have to be inside the stone at some moment.
- **The chisel** has to cure generated stones. That it takes off little is tested only on the
  Triangle and on one thorn. Its message has to match the area that the drawn stone lost, on
  scribbles. If it found no cure, the page would say so and keep the stone, but no test has found
  such a stone.
- **Touch-ups** have to match a model exactly on squared paper, and on 4 cm tiles for generated
  doors. Add may lose and Remove may gain no corner by 1 mm, every edge has to lie on the old outline
  or a loop, and an edge that's cut 289 times has to stay within 1 mm.
- **Remove** may leave no edge 4 cm inside its stroke, on stones that fill the board and loops that go
  up to 200 m past it. **Open strokes** have to do what the plain closed loop does, to within 3 cm.
- **Doors from generated ground** have to get their repeats back, by a move and by Balance, from a
  new link and from an older one.
- **Show me** is pressed in Chromium, in windows from 320 to 2,560 wide and 300 to 900 high.
- **The center of gravity** is compared with weighing the stone in strips. Balance may only refuse a
  generated stone if it balances nowhere on a grid of 3,600 places.
- **Links** have to hold whatever is drawn with Draw and 1 copy, and 30 small touch-ups of each preset.
- **The page's drawings and figures** are read back, and compared with answers worked out by hand.
  On generated stones, the plan's marks and flags have to be just those of the page. Nothing has been
  printed on paper.
- **Colors** are looked at in Chromium by test/colors.mjs. Corrections have to be violet and digs
  red, on the Triangle's plan too, and a door with neither shows neither, even while it's touched up.

## Touching up, and copies

- Each stroke is closed and smoothed into a loop that covers all within its outer boundary. The loop
  needs no room for an axle. Its copies act together, as one step to undo.
- With Add and Remove, tails come off only where the stroke's two ends cross or touch each other.
  Otherwise it keeps its whole length, and is closed by a straight line from its end to its start.
- Remove follows the pointer off the board, and takes all that its loop covers, right to the board's
  edge. A stroke with Draw or Add is held 8 cm inside that edge.
- Draw with 2 or more copies makes a stone of all that they cover or surround, with its axle at the
  board's middle. Add joins all that they cover to the stone, and Remove takes it away.
- The stone is then the piece that holds the axle, with any hollow that it wholly surrounds filled
  in. Any other piece is dropped, with no violet.
- Add and Remove work on the whole outline of any door, violet parts included. A door made from
  ground becomes a stone, and an older link's inner lines go. The axle and the chalk stay where they
  are on the board, and nothing is rescaled.
- Add never shrinks the outline, and Remove never grows it. Apart from the loops, filled hollows and
  dropped pieces, it stays within 0.5 cm of where it began, however many touch-ups are made.
- A stone drawn with N copies has at least N repeats, even with overhangs. So has one whose outline
  had that symmetry about its axle before a touch-up with N copies.

A stroke is refused, with a passing message that gives the first reason that applies, if:

1. the axle would be left without its 10 cm of stone;
2. the stone would reach past the board's edge;
3. it's an Add or a Remove that would leave the outline as it was; or
4. the stone would be too intricate for a link, which holds an outline of **up to 5,000 corners**.
   That makes a link of about 40,000 characters. Thirty small touch-ups of a preset, with 8 copies
   each, haven't been seen to leave more than 1,500.

Where the ticket was silent:

- A stroke's ends are its first and last quarters, and they touch if they're within 1/16 cm. If they
  meet more than once, the shortest tails come off. Ends that cross and then come back to within
  half of their widest gap are a lobe and not tails, so a figure eight needn't be quite closed.
- A Remove's stroke is cropped 5.6 m each way from the axle, which no stone reaches.
- Parts that meet at just a point are one piece, so a figure eight keeps its far lobe.
- A Remove that covers the axle is refused for the axle's room, even if it would only make a hollow.
- An outline that moves by less than 0.6 mm is as it was. A stroke that would only take away an
  older link's inner lines is refused too, and they stay.
- A splinter or a crack along a loop that's thinner than 0.6 mm is closed up, so cutting the same
  place twice leaves none. The stone's own thorns stay.
- An outline has a symmetry if no turn moves it by more than 4 mm. It keeps whatever symmetry it
  shares with the copies, so 6 copies on the Square give 2 repeats. The repeats go while the axle is
  off center, and come back with it.
- Where rounding would make the copies differ, the loop is moved by up to 1.8 mm. If they still
  differ, the stone has what they all share, and the rest is violet.
- Chalk is held within 1.25 times the stone's longest radius of the axle, but a touch-up never moves
  it, even if that leaves it further out. The limit applies again once that chalk is moved, or goes
  to another door.

## Balancing

- Balance moves the axle to the stone's center of gravity. The stone is equally thick all over, and
  its axle, chalk and pegs weigh nothing. Nothing is balanced unless the button is pressed.
- It's a move of the axle like a drag, and one step to undo. It leaves the tool and the copies alone.
  A door made from ground becomes a stone.
- Whenever it moves the axle, the stone that results balances on it, to within 0.5 cm.
- It never changes the outline.
- If the axle is already within 0.1 cm of that point, nothing changes, and a passing message says so.

Where the ticket was silent:

- What's weighed is the stone that rolls, without its violet parts. Those change as the axle moves,
  so Balance follows the center of gravity to a place that's the center of the stone that's carved
  about it. On the Moon, that's (−72.6, 0).
- If that leads nowhere that balances and has the axle's 10 cm of stone, it searches the rest of the
  outline, and takes the nearest place that it finds. The stone may then be another part of it.
- If it finds none, nothing changes, and a passing message says that there's no room for the axle.
  A thin ring or a C is like that.
- An axle that's within 0.5 cm, and that the search can't better, is said to balance already.
- If the axle would end within 3 cm of the center of a stone's copies, it goes to that very center,
  so the repeats come back.
- A press during a stroke or a drag abandons that first.

## What the brief left open

- Once a stroke is closed, the stone is everything inside its outer boundary, so a star keeps its
  points and a hollow that the line wholly surrounds is stone. A line inside it is no edge: it stops
  no spoke, hides nothing, isn't violet, and the axle may rest on it. A link from before this rule
  keeps its inner lines as edges, even when its axle is moved, so it opens the door that it always
  did. They go at its first touch-up.
- A stone keeps just what its axle can see, so hidden parts are cut away. Where drawn ground doubles
  back, the hollow is filled in.
- A stone's repeats come from its symmetry, so most that are drawn with 1 copy have 1.
- A door made from ground becomes a stone when its axle is moved, and it and its link keep a record
  of its repeats. It has at least that many whenever the axle is back on its very center. An older
  link has no such record, so it opens as it did, and the repeats are read from its outline when its
  axle is next moved.
- Only the proportions of drawn ground matter. Its wheel always has a longest radius of 1.70 m,
  where a pixel of the stone's board is a centimeter.
- If no depth closes the wheel without the bumps striking the axle, they're flattened, and the page
  says by how much.
- A stretch whose ends differ in height by less than 15% of the distance across between them is
  tilted to meet, and any other ends in a cliff. If it's tilted by 5% or more, a passing message
  says so, once, when the stroke is finished. A smaller tilt is a hand's wobble.
- Digs are found by rolling the stone a spoke at a time. An overlap thinner than 0.25% of the
  longest radius, which is under a third of a pixel in the scene, counts as a graze and isn't
  flagged. A thorn that's thinner than that is still flagged wherever it cuts through the surface.
- On the cutting plan, every dig along the turn is red and has one flag, where the page has it. A
  dig that runs over the end of the turn is red at both ends. A sentence below the track gives the
  page's count, and the sheet grows to hold it. The flags and the sentence are dark enough for a
  black-and-white print, and the track's line is drawn over the marks. A door that rolls clear has
  none of this, and no plan has violet.
- A thorn or a pit that's narrower than the gap between two spokes, which is 1.3 cm at a radius of
  1.70 m, may be shortened or missed. Whatever is more than 3 cm off is shown in violet, as a
  sliver. The track and the digs are those of the stone without it.
- A stone's outline is smoothed, which rounds its corners. On 40,000 tangles, that took at most 6.2
  cm off a point. It takes more from an outline that's over 24 m long. Before that, a stroke is
  rounded to 1/16 cm to see where it touches itself, and a hollow that's open by any more than that
  isn't stone.
- With Draw, where a stroke's two ends pass within 14 cm of each other, it's joined there, and the
  tails come off with no violet. Ends that hook back or come together again are kept as a part of
  the outline.
- An axle needs 10 cm of stone around it. A stone with less than 2 mm to spare may be refused.

## Limits

- **A graze isn't flagged.** The deepest overlap that has been seen with no flag, on 450 scribbles,
  was 0.38% of the longest radius, or 6 mm at 1.70 m.
- **Chalk pegs never dig.** They pass in front of the track, though the first door's go below its
  surface.
- **Drawing needs a pointer.** A keyboard moves the axle and the chalk in steps of 5 cm, and can do
  everything else.
- **Links have no checksum.** One that's cut short is refused, but a changed character may open
  another design, as it did at 33 of the 118 in one link to the square.
- **Balance can miss a place** that only just has room for the axle.
- **A drag that ends within 0.1 cm of a stone's center,** but not on it, may not bring its repeats
  back.
- **When a door made from ground with cliffs becomes a stone,** rounding may shorten its longest
  radius or change its digs.
- **A plan that's wider than its paper** may print smaller than 1:40.
- **A forged link** with thousands of crossing edges can stall the page at its first touch-up.
- **An intricate stone is slow.** In Chromium, an ordinary touch-up takes under a tenth of a second.
  At 4,300 corners it takes a second, and each move of the axle up to 0.7. Balance takes about a
  tenth of a second on an ordinary stone, and a third to refuse one. At 5,000 corners it takes about
  a second, and the slowest that was tried, a ring with 1,250 teeth, took 5.

## The code

- site/src/rules/ has the geometry, with no vars or views. Start with wheel.stet and track.stet.
  touch_up.stet has Add, Remove and Copies, on top of tails.stet, overlay.stet and seams.stet.
  balance.stet has the search for where a stone balances.
  The tests share the stones in samples.tests, and the slow searches in plain_search.tests and
  flood.tests.
- site/src/ has the state, in workshop.stet, hand.stet, tools.stet, rolling.stet and sharing.stet,
  and the page tests. old_star.link is a link from an earlier page, so never make it afresh.
- site/src/views/ has the drawings and controls, each with its own styles.

The page uses Stet's look, icons, toasts, tooltips, shortcuts and undo. It leaves out extra/gestures
and extra/zoomable, since they pan and zoom, and the boards need each stroke's own points at a fixed
scale.
