# Fewer Curves per Stroke

Fits a freehand pen stroke, or a whole drawing, with few smooth cubic Bezier pieces, and writes JSON
or SVG. It keeps the old C module's fitter for a single curve, but chooses all the joins together,
where the old module split at the worst point. It detects deliberate corners, tracks pen pressure,
and reports the handles saved. A handle is anything that an artist can drag: each end, each join, and
two control points for each piece. Pressure never adds a piece, and its stops aren't counted as handles.

## Running it
Build it with `stet build`, which needs a C compiler. The program is tmp/main, and it needs the
folder main.foreign beside it.

    $ tmp/main examples/loops.csv > tmp/curves.json
    samples: 150
    old fit: 13 pieces, 40 handles, largest error 0.9557, mean error 0.2589
    new fit: 7 pieces, 22 handles, largest error 0.9927, mean error 0.2536
    corners: 1 detected, 1 kept
    pressure: 7 stops
    handles saved: 18

It reads CSV, from a file or standard input. The columns are `x` and `y`, and optionally `pressure`
(0 to 1), `pin` (1 for a pinned corner, and otherwise 0 or blank) and `stroke` (see Drawings).

| Option | | Default |
|-|-|-|
| `-t`, `--tolerance` | How far the curve may be from a sample, in the stroke's units | 1 |
| `-p`, `--pressure-tolerance` | How far the pressure may be from a sample's | 0.02 |
| `--svg` | Write SVG in place of JSON | |
| `--width` | How wide the SVG's line is, in the stroke's units | Twice the tolerance |
| `--page` | The page that the SVG shows, as in `800x600`, in the stroke's units | Just the strokes |

The report goes to standard error, and the curves to standard output:

    $ printf 'x,y,pressure\n0,0,0.2\n3,0,0.5\n6,0,0.2\n' | tmp/main 2> /dev/null
    {"pieces":[{"points":[[0,0],[2,0],[4,0],[6,0]],"ends_in_corner":false}],"pressure":[{"at":0,"pressure":0.2},{"at":0.5,"pressure":0.5},{"at":1,"pressure":0.2}]}

A piece's `points` are its start, two control points and end. Every join that isn't smooth is marked
`ends_in_corner`. The pressure changes linearly from each stop to the next, and `at` is a piece's
index plus a parameter on it. Stops that share a place are a jump, as where the pen pressed without
moving.

A step joins two consecutive samples at different positions. It's a **ruled line** if it's at least
20 tolerances long, and at least 10 times as long as each step next to it. So several clicked lines
in a row aren't recognized, and need pins. The curve stays within the tolerance of a ruled line, and
either end may become a corner, however little it turns, which counts as detected and kept. So a step
that only looks ruled, as where samples come in close pairs, may get corners too. But the limit of a
valid old fit's pieces wins. If no such curve is found within it, the stroke is fitted as if none of
its lines were ruled, but for any stretch between pins that can be straightened by itself. So a stretch
that keeps its ruled lines straight when it's run alone keeps them straight in any stroke where it has
the same ruled lines. With no pin between them, lines stand or fall together.

The errors are about the samples. On a step that isn't ruled, the curve may bow by up to half the
step's length, plus the tolerance. Rarely, only an old fit that swings wider has few enough pieces.
The report has a warning for each step where the curve may do that, or may leave a ruled line:

    warning: the curve may stray between samples 3 and 4; pin both to keep it straight

Samples count from 1, repeats included, and the exit code is still 0.

A curve's **straying** is the farthest that it gets from the step that it's passing, measured to a
tenth of the tolerance. If the new curve saves no piece, keeps no detected corner, and strays farther
than a valid old fit by more than the tolerance, the old fit is written. But it isn't if it has a kink
away from a pin, or would get a warning. Other sparse strokes can still stray, with no warning.

A stroke is a **tap** if no sample is pinned, and all are closer than the tolerance to the middle of
their bounding box. It gets one piece and no warning, however the pen trembled, and its ends and
pressure keep their rules.

It exits with 2 for a bad option or stroke, with 3 if the curves couldn't be written, and with 101
if the curve fails one of the checks below. Coordinates are from -1e100 to 1e100, and the tolerance is
from 1e-100 to 1e100. A tolerance that's less than 1e-12 times the largest
coordinate, ignoring signs, is refused as too fine, with 2.

### Drawings
A `stroke` column makes the input a drawing, and names each row's stroke. Names are trimmed of all of
Unicode's spaces, and then compared exactly. Consecutive rows with one name are one stroke. A name is
refused if it's blank, comes back after another, or has a control character (U+0000 to U+001F and
U+007F to U+009F) or any other that XML can't hold (U+FFFE and U+FFFF).

Each stroke is fitted as if it were alone. If any would be refused alone, or there are none, it exits
with 2 and writes no curves. The JSON is `{"strokes":[...]}`, even for one stroke, and each entry has
`name`, `pieces` and `pressure`.

The report starts with a line such as `strokes: 2`. Its counts are sums, its errors are over all the
samples, and the old fit is marked as not valid if any stroke's is. A warning names its stroke, and
counts samples from 1 within it:

    warning: in stroke "b", the curve may stray between samples 3 and 4; pin both to keep it straight

### SVG
`--svg` writes one path for each stroke, with the same report:

    $ printf 'stroke,x,y,pin\nL,0,0,\nL,0,9,1\nL,6,9,\n' | tmp/main --svg 2> /dev/null
    <svg xmlns="http://www.w3.org/2000/svg" viewBox="-2 -2 10 13" fill="none" stroke="black" stroke-width="2" stroke-linecap="round" stroke-linejoin="round">
    <path data-name="L" d="M0,0 C0,3 0,6 0,9 C2,9 4,9 6,9" data-corners="1" data-pressure="0,1 2,1"/>
    </svg>

- `d` has a C for each piece, with the JSON's numbers. Nothing is flipped, scaled, rounded or closed.
- `data-name` is left out if there's no `stroke` column.
- `data-corners` lists the joins that are marked as corners. Join 1 ends the first piece.
- `data-pressure` lists the stops, as `at,pressure`. An SVG line has one width, so **pressure is
  carried but not shown.**
- With no page, `viewBox` is the smallest box that holds every end, join and control point, grown by
  the width on each side.

At the default width, the ink covers every sample. A given width has a tolerance's limits, and can
be too fine in the same way. Outside them, or without `--svg`, it's refused with 2.

### Pages
`--page` makes the SVG show the whole page, at one pixel to a unit, so that a page's drawings line up.
The paths are the same as without it, and so is the report, unless the SVG has to grow.

    $ printf 'x,y\n100,200\n130,200\n' | tmp/main --svg --page 800x600 2> /dev/null
    <svg xmlns="http://www.w3.org/2000/svg" width="800" height="600" viewBox="0 0 800 600" fill="none" stroke="black" stroke-width="2" stroke-linecap="round" stroke-linejoin="round">
    <path d="M100,200 C110,200 120,200 130,200" data-corners="" data-pressure="0,1 1,1"/>
    </svg>

The value is two numbers with a lowercase `x` between them, each within a tolerance's limits. Any
other value, or `--page` without `--svg`, is refused with 2.

The page runs from 0 to its width in x, and from 0 to its height in y, both ends included. If a sample
is off it, the program exits with 2, writes no curves, and names the first in the input, as in `sample 3 of stroke
"b" is off the page`. A tolerance or a width that's too fine is reported in its place.

**The SVG is larger than the page if ink or a handle would be cut off,** as where a sample is right on
the edge. Each edge that's crossed goes where it would be with no page, and `width` and `height` grow
to match. So a dot at 0,300 on that page gives `width="802" height="600" viewBox="-2 0 802 600"`.
Whenever it grows, on any side, the report ends with this line, after any other warnings. The exit
code is still 0.

    warning: the SVG is larger than the page, so that nothing is cut off; its viewBox is "-2 0 802 600"

## How it works
legacy/ has the old module, which runs in a sandbox. src/corners.stet finds the corners. Between
corners and pins, src/search.stet offers many joins and directions, asks the old fitter which pairs
one curve can connect, and takes the shortest route through them (src/route.stet). That's the fewest
pieces among the joins offered, and not always the fewest possible. It takes no piece that swings
wide between samples (src/swing.stet). If the result bends a ruled line (src/ruled.stet), it searches
again, taking no piece that does, and letting the route turn at the lines' ends. Where there are many
lines to a piece, it offers only a few of their ends. If that takes too many pieces, it tries each
stretch between pins by itself (src/stretches.stet).

On synthetic handwriting it saves 40% to 75% of the handles, though a simple, clean stroke may have
none to save. It takes about 0.15 s for 1,000 samples, or 1 s if the pen only trembles in place. The
slowest case found takes 9 s for 1,000, where it needs a thorough search to match the old fit.
Straightening ruled lines takes two to four times as long as a stroke without them, or about 0.6 s for
each 1,000 samples, however many lines there are. It's up to 1.5 s if the stroke bends so fast that a
piece holds only two or three, and 3 s if it also has pins, and lines that can't be straightened. A
drawing takes no longer than its strokes do one at a time: about 105 s for 5,000 strokes of 100
samples, and 7 s and 0.9 GB for a million dots.

## What's proved
Nothing is proved about the C or the search. **These rules are checked on every run,** and it's
proved that no finished curve can skip the check, even when it's the old fit. If one failed it, the
program would stop and write nothing. All distances and pressures are as floating-point arithmetic
gives them.
- Every sample is within the tolerance of a point on the curve, and each piece passes its samples in
  order.
- The stroke's ends are kept exactly, and a piece ends exactly at each pinned position.
- Neighboring pieces share an endpoint.
- Each join is smooth, unless it's at a pinned position or a kept corner, or the whole curve is the
  old fit. Each kept corner is a join.

The SVG's box is checked on every run too, and is widened until it passes. This much is proved of the
box that's worked out:
- With no page, it has more than half the line's width to spare around every end, join and control point.
- With a page, it holds the whole page, every control point, and the ink at each piece's outermost
  points. If those all fit on the page, it's exactly the page. Finding the outermost points, which are
  where a piece ends or turns back, is only tested.
- It's found to have outgrown the page just if those don't all fit. The warning is only tested.

It's only tested that the SVG has that box, and that it's worked out for the page and the width that
you gave.

These are proved outright, for any run that finishes:
- Each stroke that was read gets one curve, in order and under its own name. The curve is checked
  against that stroke's samples alone, at the tolerance that was read from the options. The old module
  is asked for that same tolerance.
- A stroke never gets more pieces than a valid old fit, which is one that passes the first three checks.
- Each corner that's kept is among those counted as detected.
- The pressure stops are in order. Where the curve passes each sample, the track has that sample's
  pressure, to within the pressure tolerance that was read from the options. Every stop is one
  sample's own pressure, where the curve passes that sample.
- Whether it's for JSON or SVG, the writer is given every stroke, with exactly its name, its fit's
  curves and its track's stops, and with every join that isn't smooth marked as a corner. The proof
  stops there, short of turning them into text.
- With a page, curves are written only if every sample is on it. If any are off it, the first is the
  one that's found. The message that names it is only tested.
- The curves that are written and the report are made from the same fits and tracks, and for the same
  page and width.

## What's only tested
- The formulas for a point on a cubic and for a smooth join. The checks and the proofs rely on both.
- That the search always finds a curve that passes the check, that the check accepts the old
  module's fits, and that the old fit is the one that the module gave.
- Where the stroke passes a pinned position twice, that there's a join on the pass that was pinned.
- Which corners are detected, at a turn or at a ruled line's end, and which are given up. That no
  other join is marked as one, but for a pin or an old fit's kink.
- Which steps are ruled lines, and that each is straight or is named in a warning. That pinning the
  two samples makes it straight. That a stretch between pins is straight if it would be alone.
- The time that many ruled lines take. test/many_lines.py fits a stroke with 50,000.
- That the search's curves don't swing wide between samples, and nor does a flick's finished curve.
- How far a curve strays, and when the old fit is written for straying less.
- That a tap gets one piece and no warning.
- That the route is the shortest on offer, and that a stroke's units make no difference.
- Everything in the report, including its warnings. Its errors are compared with a walk along the
  curves.
- That a tolerance or a width is refused just if it's too fine.
- That a stroke in a drawing gets the very same curves and pressure as it does alone.
- That the SVG is well formed and has just what the JSON has, and that its box is no larger than it
  should be. test/whole_drawing.py reads 2,000 strokes' SVG with an XML parser, and compares each stroke
  with the JSON, and with a run of its own.
- That a page changes no path, and adds only its one warning to the report. That `width` and `height`
  are the box's size, and that where one edge has to move, the others stay.
- Which rows make a stroke, how names are trimmed, and which are refused.
- Reading the options and the CSV, and writing the JSON. test/long_stroke.py checks the written
  curves and the report of them for 30,000 samples, with none of the program's code.
