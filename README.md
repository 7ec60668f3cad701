# A Road for Any Wheel

This page is for people who like mechanical oddities. You draw a lumpy stone door and place its
axle, and it builds the one bumpy track on which that door rolls aside with its axle level. You can
also draw the track, and get the door. Either way, you can print a plan and cut both out of card.

It's written in Stet, whose pages are experimental, and it has only been tried in Chromium.

## Words

- The **stone** is the wheel, and the **door** is the stone with its axle and its track.
- There are two **boards** to draw on, one for the stone and one for the track. A pixel of the
  stone's board stands for a centimeter. A **preset** is a ready-made stone or track below a board.
- A **stroke** is one line that you draw. Its **tails** are the ends that overshoot as it closes.
- The **outline** is the stone's whole edge, as it was drawn. An **overhang** hides a part of it
  from the axle.
- A **spoke** runs from the axle to the nearest edge in its direction, and its length is a
  **radius**. A stone has 840 spokes, and their tips make the **rim** that it rolls on.
- A **repeat** is one length of the track's pattern. One turn of the stone covers a whole number
  of them, and a **lobe** is the part of the rim that rolls over one.
- A **dig** is a place where the stone would cut into its own track as it rolls past.
- A **correction** is a part of a drawing that the stone or the track has to leave out.
- A **touch-up** adds a loop to the stone, or removes one from it. **Copies** use one loop several
  times round a center, and the page keeps a **record** of the symmetry that they make.
- **Balance** moves the axle to the stone's center of gravity, so that the door is easy to push and
  stays where it's left.
- **Chalk** is a point on the stone that draws a curve as it rolls. A **peg** holds it past the rim.
- A **link** is the page's address, which holds the door and its chalk. An **older link** is one
  that an earlier version of the page made.

## Start it, and make a door

Run this in the project's folder, and open http://127.0.0.1:8080.

    stet run --watch

1. Press the **Triangle**, among the presets below the stone's board. It rolls away from the cave.
   The track has "3 repeats to a turn". The figures say that one turn is 6.91 m, one repeat is
   2.30 m, and the track lies 0.88–1.75 m below the axle.
2. The track has red flags, and the page says "Digs into the track at 2 places in each repeat."
   Press **Chisel it clear**. It says "Chiseled away 1% of the stone.", the flags go, and one turn
   is now 6.88 m.
3. Press **Cutting plan**. That downloads wheel-and-road.svg, which has the stone and one turn of
   its track at a scale of 1:40.

To make a door of your own, draw a loop on the stone's board and drag its axle, or draw a stretch
of ground on the track's board. Roll the door with the button or the slider, or push it.

## What's proved, and what's only tested

`stet prove` checks the proofs, and `stet test --scripts` runs the tests.

### Proved

- **The axle stays level.** Wherever the door has rolled to, the track is exactly as far below the
  axle as the rim is. From one spoke to the next, the door moves forward in proportion to their
  mean length, and it stands within 0.1 mm of where it was rolled to. This covers 1 km each way.
  The scale of that step, slipping between two spokes and the stone's drawn angle are only tested.
- **One turn covers a whole number of repeats.** Given a stone's spokes, that's the largest number,
  up to 8, at which every lobe is within 2 mm of the first. That a symmetric outline gives such
  spokes is only tested.
- **An axle that's put back just where it was gives at least the repeats that the door had,** after
  any number of moves. It's only tested that the move back is allowed, that a key or Balance lands
  on that very place, and that a door from ground gets its repeats back from an older link.
- **A wheel that's made from ground has the repeats that were asked for,** and a longest radius of
  exactly 1.70 m. The search for the ground's depth stops just where its estimate of the turn first
  fits its goal. It's only tested that those two are right, and that the track is what was drawn.
- **A spoke stops at the nearest edge that it's found to cross.** Finding the edges is only tested.
- **A door's digs are never left over from another door,** and joining dug points into stretches
  drops none and adds none. Finding the digs is only tested.
- **The chisel's result is checked on every call,** and none is used unless it passes. No digs are
  found in it, it has the same axle and no fewer repeats, and no spoke is more than 3 mm longer.
  That a cure is found is only tested.
- **A touch-up keeps the axle where it was,** to the nearest 0.2 mm, and on the same axle no chalk
  moves. What it does to the outline is only tested.
- **A stone that's drawn in N copies has at least N repeats,** and its axle is at the board's
  middle. One that's on record as N copies round its axle, or a multiple of N, has at least N after
  a touch-up with N. Keeping that record, seeing the symmetry of any other stone and making the
  outline's copies alike are only tested.
- **Whenever Balance moves the axle, the new stone's center of gravity is within 0.5 cm of it.** The
  outline is the same, though one from ground is rounded to 0.2 mm. An axle that's within 0.1 cm
  isn't moved. Working out that center is only tested, and so is a second press changing nothing.
- **The link to any door that the page shows opens as that same design,** and a link that opens
  makes a door. For that, each stone is checked as it's made, and refused if it wouldn't fit a link.
  Keeping the address up to date and refusing a link that's cut short are only tested.

### Only tested

Everything else is only tested, including all that's drawn or said on the screen and the cutting
plan. No proof rules out a panic, or a needless refusal.

- **Rolling** is compared with the textbook tracks of a square and an ellipse.
- **Generated strokes and stones** are compared with slow, plain models. Those find what a stroke
  encloses to within 7 cm, hidden stretches of 2.5 cm, overlaps deeper than 1/170 of the longest
  radius, what a touch-up leaves on 4 cm tiles, and the center of gravity.
- **The chisel** has to cure generated stones, and say how much they lost. That it takes off little
  is tested only on the Triangle and on one thorn.
- **Balance** may only refuse a generated stone if it balances nowhere on a grid of 3,600 places.
- **Links** have to hold whatever Draw makes with 1 copy, and 30 small touch-ups of each preset. A
  few links, drawn stones and plans have to come out exactly as they were recorded.
- **The page's drawings and figures** are read back, and compared with answers worked out by hand.
  Its colors and its scrolling are looked at in Chromium. No plan has been printed on paper.

## The rules

### Drawing a stone

- The tools are **Draw**, which makes a new stone, and **Add** and **Remove**, which touch one up.
  The page opens with Draw and 1 copy. The tool and the copies are no part of a link or of Undo.
- A stroke is closed into a loop that covers all within its outer boundary. So a star keeps its
  points, and a line inside the loop is no edge. A hollow is covered if the stroke surrounds it,
  once that's rounded to 1/16 cm, but not if it's open by any more.
- The loop is smoothed, which rounds its corners. On 40,000 tangles that took at most 6.2 cm off a
  point, but it takes more from a loop that's over 24 m long.
- With Draw, a stroke's ends are joined where they pass within 14 cm of each other, and the tails
  come off unmarked. Ends that hook back or come together again are kept.
- With Add and Remove, tails come off only where the stroke's first and last quarters cross, or
  touch within 1/16 cm. If they meet more than once, the shortest tails come off. Ends that cross
  and then come back to within half of their widest gap are kept, so a figure eight needn't be quite
  closed. A stroke whose ends don't meet is closed by a straight line.
- A stroke with Draw or Add is held 8 cm inside the board's edge. Remove follows the pointer off the
  board, up to 5.6 m each way from the axle, which no stone reaches.

A stroke is refused, with a passing message that gives the first reason that applies, if:

1. the axle would be left without 10 cm of stone around it. A stone with less than 2 mm to spare may
   be refused too, and so is a Remove that covers the axle, even if it would only make a hollow;
2. the stone would reach past the board's edge;
3. it's a touch-up that would move the outline by less than 0.6 mm; or
4. the outline would have more than the 5,000 corners that a link holds.

### Touch-ups and copies

- With 2 to 8 **Copies**, a loop is used that many times, turned by equal steps, as one step to
  undo. The loop itself needs no room for an axle.
- Draw turns its copies round the board's middle, and puts the axle there. The stone is all that
  they cover or surround.
- Add and Remove turn theirs round the axle. Add joins all that they cover to the stone, and Remove
  takes it away. They work on the whole outline of any door, hidden parts included, and neither
  moves the axle or rescales the stone.
- The stone is then the piece that holds the axle, with any hollow that it wholly surrounds filled
  in. Any other piece is dropped unmarked. Parts that meet at just a point are one piece.
- Add never shrinks the outline, and Remove never grows it. Apart from the loops, filled hollows and
  dropped pieces, it stays within 0.5 cm of where it began, however many touch-ups are made.
- A splinter or a crack along a loop is closed up if it's thinner than 0.6 mm, so cutting the same
  place twice leaves none. The stone's own thorns stay, however thin they are.
- Where rounding would make the copies differ, the loop is moved by up to 1.8 mm. If they still
  differ, the stone has what they all share, and the rest is shown as a correction.

### Drawing ground

- A stroke on the track's board is one repeat of the ground, and only its proportions matter. It's
  sunk until a wheel closes over it, and that wheel has a longest radius of 1.70 m.
- If the stroke's ends differ in height by less than 15% of the distance across between them, it's
  tilted so that they meet. Otherwise it ends in a cliff. A passing message tells of a tilt of 5% or
  more, once, when the stroke is finished.
- If no depth closes the wheel without the bumps striking the axle, they're flattened, and the page
  says by how much.
- The **−** and **+** buttons keep any door's bumps, and find the stone that covers 1 to 8 of them
  in a turn.
- A door that's made from ground becomes a stone when it's touched up or chiseled, or when its axle
  is moved.

### Repeats

- A stone's repeats come from its symmetry, so most that are drawn with 1 copy have 1. At a cliff,
  its spokes may miss a symmetry that the page doesn't have on record.
- The page and its link keep such a record for a stone that's drawn in copies, touched up or made
  from ground. The stone has at least that many repeats, even with overhangs, whenever its axle is
  on the very center of that symmetry. The record doesn't count while the axle is anywhere else.
- A touch-up keeps whatever symmetry the outline shares with the copies, so 6 copies on the Square
  give 2 repeats. An outline has a symmetry if no such turn moves it by more than 4 mm.

### Balance

- Balance is one step to undo, like a drag of the axle. A press during a stroke or a drag abandons
  that first.
- The stone is equally thick all over. Its hidden parts, axle, chalk and pegs weigh nothing. What's
  hidden changes as the axle moves, so Balance follows the center of gravity to a place that's the
  center of the stone that it leaves. On the Moon, that's (−72.6, 0) from the board's middle.
- If that leads nowhere that balances and has room for the axle, it searches the rest of the
  outline, and takes the nearest place that it finds. The stone may then be another part of it. If
  it finds none, as in a thin ring or a C, a passing message says that there's no room.
- A passing message says that the stone already balances if its axle is within 0.1 cm, or if it's
  within 0.5 cm and the search can't do better.
- If the axle would end within 3 cm of the center of a stone's copies, it goes to that very center.

### Corrections and digs

- **Violet** shows what was corrected. A stone keeps just what its axle can see, so what an overhang
  hides is cut away. Where drawn ground doubles back, the hollow is filled in.
- A thorn or a pit that's narrower than the gap between two spokes, which is 1.3 cm at a radius of
  1.70 m, may be shortened or missed. Whatever is more than 3 cm off is violet, and the page calls
  it a sliver. The track and the digs are those of the stone without it.
- A **red flag** marks each dig. They're found by rolling the stone a spoke at a time. An overlap
  thinner than 0.25% of the longest radius is a graze, and isn't flagged. A thorn that's thinner
  than that is still flagged wherever it cuts through the surface.
- **Show me** magnifies the thickest overlap, and scrolls the cave's scene wholly into view if it
  isn't. The scene is never taller than the window.
- **Chisel it clear** trims the stone until there are no digs, which can take more than half of it.
  A passing message gives the loss as a whole percent of the area inside the rim, with "less than
  1%" in place of 0. If there were no cure, the page would say so, but no test has met such a stone.

### Chalk

- Tap the stone to stick chalk on it, and tap the chalk to rub it off. Drag it past the rim to put
  it on a peg, which makes wider loops.
- Chalk is held within 1.25 times the stone's longest radius of the axle. But a touch-up never moves
  it on the board, even if that leaves it further out. The limit applies again once that chalk is
  moved, or goes to another door.

### The cutting plan

- Every dig along the turn is red and has one flag, where the page has it. A dig that runs over the
  end of the turn is red at both ends. The track's line is drawn over these marks.
- If there are digs, a sentence below the track gives the page's count, and the sheet grows to hold
  it. The flags and the sentence are dark enough for a black-and-white print. No plan has violet.

### Links, Undo and keys

- The design goes into the page's address a fifth of a second after its last change, and **Copy
  link** shares it. The longest link has about 40,000 characters.
- An older link opens the door that it always did. If its outline crosses itself, the inner lines
  are edges until its first touch-up, though a stroke that would only take those away is refused.
  If it has no record of a door's repeats from ground, they're read from its outline when its axle
  is next moved.
- Ctrl+Z undoes up to 200 steps since the page was loaded, and Escape abandons a stroke or a drag.
  The arrow keys move the axle or a chalk point that has the focus, in steps of 5 cm.

## Limits

- **Drawing needs a pointer.** A keyboard can do everything else.
- **A graze isn't flagged.** The deepest overlap that has been seen with no flag, on 450 scribbles,
  was 0.38% of the longest radius, or 6 mm at 1.70 m.
- **Chalk pegs never dig.** They pass in front of the track, even where they go below its surface.
- **A drag that ends within 0.1 cm of a stone's center,** but not on it, may not bring its repeats
  back.
- **When a door made from ground with cliffs becomes a stone,** rounding may shorten its longest
  radius or change its digs.
- **Balance can miss a place** that only just has room for the axle.
- **A plan that's wider than its paper** may print smaller than 1:40.
- **Links have no checksum.** One that's cut short is refused, but a changed character may open
  another design, as it did at 33 of the 118 in one link to the Square.
- **A forged link** with thousands of crossing edges can stall the page at its first touch-up.
- **An intricate stone is slow.** An ordinary touch-up takes under a tenth of a second. At 4,300
  corners it takes a second, and each move of the axle up to 0.7. Balance takes about a tenth of a
  second on an ordinary stone, a third to refuse one, and a second at 5,000 corners. The slowest
  that was tried, a ring with 1,250 teeth, took 5.

## The code

- site/src/rules/ has the geometry, with no vars or views. Start with wheel.stet, track.stet and
  door.stet. A stroke goes through loops.stet, touch_up.stet or drawn_ground.stet, and mounting.stet
  checks each stone. What only links need is in link_format.stet.
- The rules' tests share samples.tests and helpers.tests. The slow searches in plain_search.tests
  and flood.tests are kept apart from the code that they check.
- site/src/ has the page's state, starting with workshop.stet, and a file of page tests for each
  subject. Those work the page through driving.tests, and read it through reading.tests.
  old_star.link is an older link, so never make it afresh.
- site/src/views/ has the drawings and controls, each with its own styles.

The page uses Stet's look, icons, toasts, tooltips, shortcuts and undo. It leaves out extra/gestures
and extra/zoomable, since they pan and zoom, and the boards need each stroke's own points at a fixed
scale.
