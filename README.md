# Fewer Curves per Stroke

Fits a freehand pen stroke with few smooth cubic Bezier pieces. It keeps the old C module's fitter
for a single curve, but chooses all the joins together, where the old module split at the worst
point. It detects deliberate corners, tracks pen pressure, and reports the handles saved.

## Running it
Build it with `stet build`, which needs a C compiler. The program is tmp/main, and it needs the
folder main.foreign beside it.

    $ tmp/main examples/loops.csv > tmp/curves.json
    samples: 150
    old fit: 13 pieces, 40 handles, largest error 0.9557, mean error 0.2589
    new fit: 7 pieces, 22 handles, largest error 0.9927, mean error 0.2536
    corners: 1 detected, 1 kept
    pressure: 7 stops
    handles saved: 18

It reads one stroke as CSV, from a file or standard input. The columns are `x` and `y`, and
optionally `pressure` (0 to 1) and `pin` (1 for a pinned corner, and otherwise 0 or blank).

| Option | | Default |
|-|-|-|
| `-t`, `--tolerance` | How far the curve may be from a sample, in the stroke's units | 1 |
| `-p`, `--pressure-tolerance` | How far the pressure may be from a sample's | 0.02 |

The report goes to standard error, and the curves to standard output:

    $ printf 'x,y,pressure\n0,0,0.2\n3,0,0.5\n6,0,0.2\n' | tmp/main 2> /dev/null
    {"pieces":[{"points":[[0,0],[2,0],[4,0],[6,0]],"ends_in_corner":false}],"pressure":[{"at":0,"pressure":0.2},{"at":0.5,"pressure":0.5},{"at":1,"pressure":0.2}]}

A piece's `points` are its start, two control points and end. Every join that isn't smooth is marked
`ends_in_corner`. The pressure changes linearly from each stop to the next, and `at` is a piece's
index plus a parameter on it. Stops that share a place are a jump, as where the pen pressed without
moving.

A step joins two consecutive samples at different positions. It's a **ruled line** if it's at least
20 tolerances long, and at least 10 times as long as each step next to it. So several clicked lines
in a row aren't recognized, and need pins. The curve stays within the tolerance of a ruled line, and
either end may become a corner, however little it turns, which counts as detected and kept. But the
limit of a valid old fit's pieces wins. If no such curve is found within it, the stroke is fitted as
if none of its lines were ruled.

The errors are about the samples. On a step that isn't ruled, the curve may bow by up to half the
step's length, plus the tolerance. Rarely, only an old fit that swings wider has few enough pieces.
The report ends with a line for each step where the curve may do that, or may leave a ruled line:

    warning: the curve may stray between samples 3 and 4; pin both to keep it straight

Samples count from 1, repeats included, and the exit code is still 0.

It exits with 2 for a bad option or stroke, with 3 if the curves couldn't be written, and with 101
if the curve fails one of the checks below. A tolerance that's less than 1e-12 times the largest
coordinate, ignoring signs, is refused as too fine, with 2.

## How it works
legacy/ has the old module, which runs in a sandbox. src/corners.stet finds the corners. Between
corners and pins, src/search.stet offers many joins and directions, asks the old fitter which pairs
one curve can connect, and takes the shortest route through them (src/route.stet). That's the fewest
pieces among the joins offered, and not always the fewest possible. It takes no piece that swings
wide between samples (src/swing.stet). If the result bends a ruled line (src/ruled.stet), it searches
again, taking no piece that does, and letting the route turn at the lines' ends.

On synthetic handwriting it saves 40% to 75% of the handles, though a simple, clean stroke may have
none to save. It takes about 0.15 s for 1,000 samples, or 1 s if the pen only trembles in place. The
slowest case found takes 9 s for 1,000, where it needs a thorough search to match the old fit.
Straightening ruled lines takes two to four times as long as a stroke without them.

## What's proved
Nothing is proved about the C or the search. **These rules are checked on every run,** and it's
proved that no finished curve can skip the check, even when it's the old fit. If one failed it, the
program would stop and write nothing. All distances and pressures are as floating-point arithmetic
gives them.
- Every sample is within the tolerance of a point on the curve, and each piece passes its samples in
  order.
- The stroke's ends are kept exactly, and a piece ends exactly at each pinned position.
- Neighboring pieces share an endpoint.
- Each join is smooth, unless it's at a pinned position or a kept corner, or the whole curve is the
  old fit. Each kept corner is a join.

These are proved outright, for any run that finishes:
- The curve is checked against the samples that were read, at the tolerance that was read from the
  options. The old module is asked for that same tolerance.
- If the old fit passes the first three checks, the result has no more pieces than it.
- Each corner that's kept is among those counted as detected.
- The pressure stops are in order. Where the curve passes each sample, the track has that sample's
  pressure, to within the pressure tolerance that was read from the options. Every stop is one
  sample's own pressure, where the curve passes that sample.
- A drawing has exactly its fit's curves and its track's stops, and marks every join that isn't
  smooth as a corner. The proof stops there, short of turning the drawing into JSON.
- The curves that are written and the report are made from the same fit and track.

## What's only tested
- The formulas for a point on a cubic and for a smooth join. The checks and the proofs rely on both.
- That the search always finds a curve that passes the check, that the check accepts the old
  module's fits, and that the old fit is the one that the module gave.
- Where the stroke passes a pinned position twice, that there's a join on the pass that was pinned.
- Which corners are detected, at a turn or at a ruled line's end, and which are given up. That no
  other join is marked as one, but for a pin or an old fit's kink.
- Which steps are ruled lines, and that each is straight or is named in a warning. That pinning the
  two samples makes it straight.
- That the search's curves don't swing wide between samples, and nor does a flick's finished curve.
- That the route is the shortest on offer, and that a stroke's units make no difference.
- Everything in the report, including its warnings. Its errors are compared with a walk along the
  curves.
- That a tolerance is refused just if it's too fine.
- Reading the options and the CSV, and writing the JSON. test/long_stroke.py checks the written
  curves and the report of them for 30,000 samples, with none of the program's code.
