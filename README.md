# Fewer Curves per Stroke

This program turns freehand pen strokes into smooth curves that an artist can edit. It reads the
points that the pen passed through, which are called **samples**, from CSV. It writes each stroke as a
chain of cubic Bezier curves, called **pieces**, in JSON or SVG. The curve passes within a distance
that you choose, the **tolerance**, of every sample. It keeps deliberate corners, and tracks the pen's
pressure.

The aim is to leave the artist few **handles** to drag. A stroke has one at each end, one at each
**join** between two pieces, and two control points for each piece.

A paint program used to do this job with a module written in C, which this page calls the **old
module**. It fits one curve to a run of samples, and splits the run at its worst point until every part
fits. The result, the **old fit**, often has too many handles. This program still uses the old module
to fit a single curve, but chooses all the joins together, and reports how many handles that saves.

## From CSV to SVG
Build the program with `stet build`, which needs a C compiler. That writes tmp/main, and a folder,
main.foreign, which has to stay beside it.

examples/drawing.csv has a drawing of two strokes, named L and S. The 1 in its `pin` column pins the
L's corner, so that the curve has a join exactly there.

    $ head -6 examples/drawing.csv
    stroke,x,y,pin
    L,10,10,
    L,10,70,1
    L,40,70,
    S,90,16,
    S,80,10,

This command fits it, and saves the curves as tmp/drawing.svg, which you can open in a web browser or
a drawing program.

    $ tmp/main --svg examples/drawing.csv > tmp/drawing.svg
    strokes: 2
    samples: 13
    old fit: 8 pieces, 26 handles, largest error 0.9402, mean error 0.1353
    new fit: 5 pieces, 17 handles, largest error 0.8050, mean error 0.1442
    corners: 0 detected, 0 kept
    pressure: 4 stops
    handles saved: 9

The curves go to standard output, and this report goes to standard error. It compares the old fit with
the new one. An error is a sample's distance from the curve. The corners are those that the program
found by itself, and a stop is a place on the curve where the pressure is recorded.

## Running it
The program reads CSV from the file that you name, or else from standard input. Each row is a sample.

| Column | What it holds | Needed |
|-|-|-|
| `x`, `y` | The pen's position | Yes |
| `pressure` | How hard the pen pressed, from 0 to 1 | No |
| `pin` | 1 for a pinned corner, and otherwise 0 or blank | No |
| `stroke` | The name of the row's stroke (see [Drawings](#drawings)) | No |

| Option | What it sets | Default |
|-|-|-|
| `-t`, `--tolerance` | How far the curve may be from a sample, in the stroke's units | 1 |
| `-p`, `--pressure-tolerance` | How far the pressure may be from a sample's | 0.02 |
| `--svg` | Write SVG in place of JSON | |
| `--width` | How wide the SVG's line is, in the stroke's units | Twice the tolerance |
| `--page` | The page that the SVG shows, as in `800x600`, in the stroke's units | Just the strokes |

Without `--svg`, it writes JSON. Here it fits one longer stroke, which has no `stroke` column.

    $ tmp/main examples/loops.csv > tmp/curves.json
    samples: 150
    old fit: 13 pieces, 40 handles, largest error 0.9557, mean error 0.2589
    new fit: 7 pieces, 22 handles, largest error 0.9927, mean error 0.2536
    corners: 1 detected, 1 kept
    pressure: 7 stops
    handles saved: 18

It exits with 0 when it has written the curves, even if the report has warnings. It exits with 2 for a
bad option or stroke, with 3 if the curves couldn't be written, and with 101 if a curve fails one of
the checks below.

## What's proved
Stet, the language that this is written in, can prove that a rule holds for every input. `stet prove`
checks the proofs, and `stet test --scripts` runs the tests. Some terms in this section and the next
are explained under [The finer rules](#the-finer-rules).

Nothing is proved about the C code, or about the search that chooses the joins. Instead, **these rules
are checked on every run,** and it's proved that no finished curve can skip the check, even when it's
the old fit. If one failed it, the program would stop and write nothing. All distances and pressures
are as floating-point arithmetic gives them.
- Every sample is within the tolerance of a point on the curve, and each piece passes its samples in
  order.
- The stroke's ends are kept exactly, and a piece ends exactly at each pinned position.
- Neighboring pieces share an endpoint.
- Each join is smooth, unless it's at a pinned position or a kept corner, or the whole curve is the
  old fit. Each kept corner is a join.

The SVG's box is checked on every run too, and is widened until it passes. This much is proved of the
box that's worked out:
- With no page, it has more than half the line's width to spare around every end, join and control point.
- With a page, it holds the whole page, every control point, and the ink at each piece's outermost
  points. If those all fit on the page, it's exactly the page. Finding the outermost points, which are
  where a piece ends or turns back, is only tested.
- It's found to have outgrown the page just if those don't all fit. The warning is only tested.

It's only tested that the SVG has that box, and that it's worked out for the page and the width that
you gave.

These are proved outright, for any run that finishes:
- Each stroke that was read gets one curve, in order and under its own name. The curve is checked
  against that stroke's samples alone, at the tolerance that was read from the options. The old module
  is asked for that same tolerance.
- A stroke never gets more pieces than a valid old fit, which is one that passes the first three checks.
- Each corner that's kept is among those counted as detected.
- The pressure stops are in order. Where the curve passes each sample, the track has that sample's
  pressure, to within the pressure tolerance that was read from the options. Every stop is one
  sample's own pressure, where the curve passes that sample.
- Whether it's for JSON or SVG, the writer is given every stroke, with exactly its name, its fit's
  curves and its track's stops, and with every join that isn't smooth marked as a corner. The proof
  stops there, short of turning them into text.
- With a page, curves are written only if every sample is on it. If any are off it, the first is the
  one that's found. The message that names it is only tested.
- The curves that are written and the report are made from the same fits and tracks, and for the same
  page and width.

## What's only tested
These are tested, and aren't proved.
- The formulas for a point on a cubic and for a smooth join are right. The checks and the proofs rely
  on both.
- The search always finds a curve that passes the check, the check accepts the old module's fits, and
  the old fit is the one that the module gave.
- Where the stroke passes a pinned position twice, there's a join on the pass that was pinned.
- The right corners are detected, at a turn or at a ruled line's end, and the right ones are given up.
  No other join is marked as one, but for a pin or an old fit's kink.
- The right steps count as ruled lines, and each is straight or is named in a warning. Pinning its two
  samples makes it straight. A stretch between pins is straight if it would be alone.
- Many ruled lines don't take long. test/many_lines.py fits a stroke with 50,000.
- The search's curves don't swing wide between samples, and nor does the finished curve of a flick.
- Straying is measured correctly, and the old fit is written for straying less just when it should be.
- A tap gets one piece and no warning.
- The search takes the shortest route on offer, and a stroke's units make no difference.
- Everything in the report is right, including its warnings. Its errors are compared with a walk along
  the curves.
- A tolerance or a width is refused just if it's too fine.
- A stroke in a drawing gets the very same curves and pressure as it does alone.
- The SVG is well formed and has just what the JSON has, and its box is no larger than it should be.
  test/whole_drawing.py reads 2,000 strokes' SVG with an XML parser, and compares each stroke with the
  JSON, and with a run of its own.
- A page changes no path, and adds only its one warning to the report. `width` and `height` are the
  box's size, and where one edge has to move, the others stay.
- The right rows make up each stroke, and names are trimmed and refused as they should be.
- The options and the CSV are read correctly, and the JSON is written correctly. test/long_stroke.py
  checks the written curves and the report of them for 30,000 samples, with none of the program's code.

## The finer rules
[NOTES.md](NOTES.md) has the rules that must always hold, and some that are finer still.

### Limits on numbers
Coordinates are from -1e100 to 1e100, and the tolerance is from 1e-100 to 1e100. A tolerance that's
less than 1e-12 times the largest coordinate, ignoring signs, is **too fine**, and is refused with exit
code 2.

### JSON
This stroke is a straight line, and the pen presses hardest in its middle.

    $ printf 'x,y,pressure\n0,0,0.2\n3,0,0.5\n6,0,0.2\n' | tmp/main 2> /dev/null
    {"pieces":[{"points":[[0,0],[2,0],[4,0],[6,0]],"ends_in_corner":false}],"pressure":[{"at":0,"pressure":0.2},{"at":0.5,"pressure":0.5},{"at":1,"pressure":0.2}]}

A piece's `points` are its start, two control points and end. Every join that isn't smooth is marked
`ends_in_corner`. The pressure changes linearly from each stop to the next, and `at` is a piece's
index plus a parameter on it. Stops that share a place are a jump, as where the pen pressed without
moving. Pressure never adds a piece, and its stops aren't counted as handles.

### Drawings
A `stroke` column makes the input a drawing, and names each row's stroke. Names are trimmed of all of
Unicode's spaces, and then compared exactly. Consecutive rows with one name are one stroke. A name is
refused if it's blank, comes back after another, or has a control character (U+0000 to U+001F and
U+007F to U+009F) or any other that XML can't hold (U+FFFE and U+FFFF).

Each stroke is fitted as if it were alone. If any would be refused alone, or there are none, the program
exits with 2 and writes no curves. The JSON is `{"strokes":[...]}`, even for one stroke, and each
entry has `name`, `pieces` and `pressure`.

The report starts with a line such as `strokes: 2`. Its counts are sums, its errors are over all the
samples, and the old fit is marked as not valid if any stroke's is. A warning names its stroke, and
counts samples from 1 within it:

    warning: in stroke "b", the curve may stray between samples 3 and 4; pin both to keep it straight

### SVG
`--svg` writes one path for each stroke, and the report is the same as with JSON.

    $ printf 'stroke,x,y,pin\nL,0,0,\nL,0,9,1\nL,6,9,\n' | tmp/main --svg 2> /dev/null
    <svg xmlns="http://www.w3.org/2000/svg" viewBox="-2 -2 10 13" fill="none" stroke="black" stroke-width="2" stroke-linecap="round" stroke-linejoin="round">
    <path data-name="L" d="M0,0 C0,3 0,6 0,9 C2,9 4,9 6,9" data-corners="1" data-pressure="0,1 2,1"/>
    </svg>

- `d` has a C for each piece, with the JSON's numbers. Nothing is flipped, scaled, rounded or closed.
- `data-name` is left out if there's no `stroke` column.
- `data-corners` lists the joins that are marked as corners. Join 1 ends the first piece.
- `data-pressure` lists the stops, as `at,pressure`. An SVG line has one width, so **pressure is
  carried but not shown.**
- With no page, `viewBox` is the smallest box that holds every end, join and control point, grown by
  the width on each side.

At the default width, the ink covers every sample. A width that you give has the same limits as the
tolerance, and can be too fine in the same way. It's refused with exit code 2 if it's outside those
limits, or is given without `--svg`.

### Pages
`--page` makes the SVG show the whole page, at one pixel to a unit, so that a page's drawings line up.
The paths are the same as without it, and so is the report, unless the SVG has to grow.

    $ printf 'x,y\n100,200\n130,200\n' | tmp/main --svg --page 800x600 2> /dev/null
    <svg xmlns="http://www.w3.org/2000/svg" width="800" height="600" viewBox="0 0 800 600" fill="none" stroke="black" stroke-width="2" stroke-linecap="round" stroke-linejoin="round">
    <path d="M100,200 C110,200 120,200 130,200" data-corners="" data-pressure="0,1 1,1"/>
    </svg>

The value is two numbers with a lowercase `x` between them, each from 1e-100 to 1e100. Any other
value, or `--page` without `--svg`, is refused with exit code 2.

The page runs from 0 to its width in x, and from 0 to its height in y, both ends included. If a sample
is off it, the program exits with 2, writes no curves, and names the first in the input, as in
`sample 3 of stroke "b" is off the page`. A tolerance or a width that's too fine is reported in its
place.

**The SVG is larger than the page if ink or a handle would be cut off,** as where a sample is right on
the edge. Each edge that's crossed goes where it would be with no page, and `width` and `height` grow
to match. So a dot at 0,300 on that page gives `width="802" height="600" viewBox="-2 0 802 600"`.
Whenever it grows, on any side, the report ends with this line, after any other warnings. The exit
code is still 0.

    warning: the SVG is larger than the page, so that nothing is cut off; its viewBox is "-2 0 802 600"

### The limit on pieces
An old fit is **valid** if it's within the tolerance of every sample, keeps the ends and the pins, and
has no gaps. A stroke never gets more pieces than a valid old fit has. That limit wins over detected
corners and over ruled lines.

### Ruled lines
A **step** joins two consecutive samples at different positions. It's a **ruled line** if it's at least
20 tolerances long, and at least 10 times as long as each step next to it. So several clicked lines
in a row aren't recognized, and need pins.

The curve stays within the tolerance of a ruled line. Either end may become a corner, however little it
turns, and that counts as detected and kept. So a step that only looks ruled, as where samples come in
close pairs, may get corners too.

If no such curve is found within the limit on pieces, the stroke is fitted as if none of its lines were
ruled. The exception is a **stretch**, which runs from one pin or end to the next, that can be
straightened by itself. So a stretch that keeps its ruled lines straight when it's run alone keeps them
straight in any stroke where it has the same ruled lines. With no pin between them, lines stand or fall
together.

### Warnings
The report's errors are measured at the samples, so they don't show what the curve does between them.
On a step that isn't ruled, the curve may bow by up to half the step's length, plus the tolerance. A
curve that may bow by more **swings wide**. Rarely, only an old fit that swings wide has few enough
pieces. The report has a warning for each step where the curve may swing wide or leave a ruled line:

    warning: the curve may stray between samples 3 and 4; pin both to keep it straight

Samples count from 1, repeats included, and the exit code is still 0.

### Straying
A curve's **straying** is the farthest that it gets from the step that it's passing, measured to a
tenth of the tolerance. If the new curve saves no piece, keeps no detected corner, and strays farther
than a valid old fit by more than the tolerance, the old fit is written. But it isn't if it would get a
warning, or has a **kink**, which is a join that isn't smooth, away from a pin. Other sparse strokes
can still stray, with no warning.

### Taps
A stroke is a **tap** if no sample is pinned, and all are closer than the tolerance to the middle of
their bounding box. It gets one piece and no warning, however the pen trembled, and its ends and
pressure keep their rules.

## Savings and speed
On synthetic handwriting, the program saves 40% to 75% of the handles, though a simple, clean stroke
may have none to save.

It takes about 0.15 s for 1,000 samples, or 1 s if the pen only trembles in place. The slowest case
found takes 9 s for 1,000, where it needs a thorough search to match the old fit.

Straightening ruled lines takes two to four times as long as a stroke without them, or about 0.6 s for
each 1,000 samples, however many lines there are. It's up to 1.5 s if the stroke bends so fast that a
piece holds only two or three, and 3 s if it also has pins, and lines that can't be straightened.

A drawing takes no longer than its strokes do one at a time. That's about 105 s for 5,000 strokes of
100 samples, and 7 s and 0.9 GB for a million dots.

## How it works
The original old module wasn't supplied, so the C code in legacy/ stands in for it, and the handles
saved are counted against that. It runs in a sandbox.

**Start with src/choice.stet,** which lists the curves that are tried for a stroke, and says why one
wins. src/job.stet gathers the stroke's old fit, corners (src/corners.stet) and ruled lines
(src/ruled.stet), and src/proposal.stet makes each curve from those. src/fit.stet checks the winner.

Between corners and pins, src/search.stet offers many joins and directions, asks the old module which
pairs one curve can connect, and takes the shortest route through them (src/route.stet). That's the
fewest pieces among the joins offered, and not always the fewest possible. It takes no piece that
swings wide (src/swing.stet).

If the result bends a ruled line, the program searches again, taking no piece that does, and letting
the route turn at the lines' ends. Where there are many lines to a piece, a light search offers only a
few of their ends (src/effort.stet). If straightening takes too many pieces, each stretch is tried by
itself (src/stretches.stet).

The tests are in the .tests files in src/, by subject. The strokes, slow models and other helpers that
they share are in src/testing/, and the scripts in test/ try the built program.
