# A Road for Any Wheel

Draw a lumpy stone door, and get the one bumpy track on which it rolls with its axle level. Or draw
the track, and get the door.

    stet run --watch    # serves the page at http://127.0.0.1:8080
    stet test
    stet prove

It's written in Stet, whose pages are experimental. It has only been tried in Chromium.

## Using it

- **Draw a loop** on the stone's board, and **drag the axle**. The track and the border follow.
- **Draw a stretch of ground** on the track's board. It's sunk until a wheel closes over it. The
  **−** and **+** buttons keep the bumps, and find the stone that covers 1 to 8 of them in a turn.
- **Tap the stone** to stick chalk on it. Drag a point past the rim to put it on a peg, which makes
  wider loops, and tap it to rub it off.
- **Roll the door** with the button or the slider, or push it.
- **Violet** is what was corrected, and a **red flag** is a dig. "Show me" magnifies the worst one,
  and "Chisel it clear" trims the stone until there are none.
- The design is kept in the page's address, so **Copy link** shares it. **Cutting plan** downloads
  the stone and its track as an SVG.

The arrow keys move the axle or a chalk point that has the focus, Escape abandons a stroke or a
drag, and Ctrl+Z undoes. Drawing itself needs a pointer.

## The rules

A wheel is 840 spokes of whole-number lengths, so it can't have an overhang, and its track is worked
out in exact integers. The proofs are about calls that return. They don't rule out a panic.

| Rule | Proved | Only tested |
|-|-|-|
| The axle stays level, and the stone doesn't slip. | Under every spoke of every wheel, the track is exactly that spoke's length below the axle. From one spoke to the next, it moves forward in proportion to their mean length. | The curve between spokes, and turning it into pixels. They're compared with the square's catenaries and the ellipse's cosine wave. |
| One turn covers a whole number of repeats. | The track repeats, and a turn from any spoke covers exactly the wheel's number of repeats. Treating a stone as symmetric changes no spoke by more than 0.2 pixels. | That the largest such number, up to 8, is found. |
| Drawn ground is sunk until its wheel closes. | The wheel has the repeats that were asked for. The search returns the shallowest allowed depth at which the summed turn is no more than its goal. | That this sum is the wheel's true turn, and that the wheel's track is the ground that was drawn. |
| What an overhang hides is corrected, and shown in violet. | Of a ray's crossings with the outline, the nearest is taken. | Finding the crossings, making spokes of them, and finding and drawing the hidden parts. |
| Any place where the stone would dig in is flagged. | Grouping marked points into stretches drops none and adds none. | Finding those points, and joining a stretch across two repeats. They're compared with a plain search that poses the rim as a polygon. |
| Chiseling only takes stone away. | The chisel lengthens no spoke, and keeps the repeats. | Redrawing the result as an outline, which may move it by 0.3 pixels. That it rolls clear is checked on every call. |
| A link gives back its design. | Any design's text is parsed as that same design. | That the page's own designs pass the limits on links, and that damaged ones are refused. |

The chalk's curves, the border, the cutting plan and all the controls are only tested. The page
tests read the drawings and figures back, and compare them with answers worked out by hand.

## What the brief left open

- A stone keeps just what its axle can see, so hidden parts are cut away. Where drawn ground doubles
  back, the hollow is filled in.
- A stone's repeats come from its symmetry, so most hand-drawn ones have 1.
- Only the proportions of drawn ground matter. Its wheel always has a longest radius of 1.70 m,
  where a pixel of the stone's board is a centimeter.
- If no depth closes the wheel without the bumps striking the axle, they're flattened, and the page
  says by how much. A stretch whose ends are nearly level is tilted to meet, and any other ends in a
  cliff.
- Digs are found by rolling the stone a spoke at a time. An overlap thinner than 0.25% of the longest
  radius, which is under a third of a pixel in the scene, counts as a graze and isn't flagged.
- An axle needs 10 cm of stone around it. Chalk pegs pass in front of the track, and never dig.

## The code

- site/src/rules/ has the geometry, with no vars or views. Start with wheel.stet and track.stet.
- site/src/ has the state, in workshop.stet, hand.stet, rolling.stet and sharing.stet, and the page
  tests.
- site/src/views/ has the drawings and controls, each with its own styles.

The page uses Stet's look, icons, toasts, tooltips, shortcuts and undo. It leaves out extra/gestures
and extra/zoomable, since they pan and zoom, and the boards need each stroke's own points at a fixed
scale.
