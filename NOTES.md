# Notes

## Rules that must always hold
1. Every point that I drew is within the tolerance of the finished curve.
2. The curve starts and ends exactly where I did, and has a join exactly on each corner that I pinned.
3. The curve has no gaps: each piece starts exactly where the one before it ends.
4. I never get more pieces than a valid old fit would have given me.
5. Every join that isn't smooth is marked as a corner. It's a pinned or detected corner, or else a
   kink in a valid old fit that the search couldn't match.
6. The pressure along the curve is within its own tolerance of how hard I pressed.
7. The errors that are reported are measured from the curves, and not taken from the fitter.
8. A line that I ruled stays within the tolerance of straight, or the report names it.
9. Each stroke in my drawing gets exactly the curves and pressure that it would get alone.
10. The SVG is well formed, and has exactly the names, curves, corners and pressure that the JSON has.
11. No ink or handle is cut off at the SVG's edge. The SVG grows past the page if it has to.
12. A page moves nothing: each path is exactly what it would be without one.
13. With a page, one unit of my drawing is one pixel of the SVG, across and down.
14. With a page, the SVG shows exactly that page, or the report says that it doesn't.

## Other rules
These are the rules that a user could notice, and that neither SPEC.md nor README.md gives.

### Input
- With no pressure column, the pressure is 1. A blank pressure, an unknown column and a stroke with no
  samples are refused.
- A width is too fine by the samples' coordinates, and the first such stroke is named. If the
  tolerance is too fine as well, that's what is reported. The default width is never refused.
- If `--width` and `--page` are both given without `--svg`, the message names both.
- A message quotes a name as a JSON string. A character that would disturb a terminal, such as a mark
  that changes the direction of text, is written there as a `\u` escape.

### Joins and corners
- Joins are always on samples. Repeats of one position count as one, so pinning several makes one
  join, and a stroke of one position is one piece of no length.
- A join is smooth if its two handles are in line to a millionth of a radian, plus what rounding
  their coordinates could turn them. So a piece that's shorter than about a billionth of its
  coordinates, or than 1e-144, may have a handle that's askew or has no length. A stroke's two ends
  are never a join, even if they meet.
- Away from ruled lines, a corner is a turn of at least 45 degrees between arms six tolerances long,
  where the stroke bends the same way by at most a third as much at the arms' ends. So there's none
  within an arm's length of an end or a pin. It goes on the sample that sticks out farthest, or, if
  that one doesn't turn in this way, on the one that turns most.
- When detected corners have to go, whether for rule 4 or to make room for straight ruled lines, the
  bluntest go first, even one that costs no piece itself. Keeping the last one that goes would have
  taken too many pieces.

### The old fit
- The old module knows nothing of pins, so it's run on each stretch between them.
- Besides being written for straying less, which is decided for the whole stroke and not between pins,
  a valid old fit is written in two cases. Its kinks count as neither detected nor kept.
  - The search can't match it, even with no detected corners. If the old fit swings wide, a thorough
    search with many more directions has to fail too.
  - The search can't straighten the ruled lines within rule 4, and the old fit would get no warning.
    The thorough search isn't tried for this.

### Ruled lines
- A step at an end of the stroke needs no neighbor there to be a ruled line, and steps are neighbors
  even across a pin.
- A curve that keeps to its ruled lines anyway gets no corners for them. An end of one is counted
  only if the curve turns there and it isn't pinned, and then only once.
- If more than 16 ruled lines would share a piece with an earlier one, they're straightened by a light
  search, which may take a few more pieces. If it takes too many, the usual search is tried too, but
  only on a stroke of at most 250 positions.
- A stretch that's straightened by itself is held to its own old pieces, and to the lines that are
  ruled in the whole stroke. If other stretches had spent its spare pieces, they're fitted by
  themselves too, in order, until the stroke is within rule 4. That can cost them corners, however
  sharp, and as a last resort a line that was straight only with those pieces. None of this is done if
  it would mix an old fit's kink with the search's curves.

### Taps
- A tap gets the search's curve if that's one piece, even where the old fit strays less. Otherwise its
  piece goes through the middle, and passes every position there but the first and the last, so the
  pressure between them changes in jumps. But if rounding takes that piece out of a sample's reach,
  rule 1 wins, and the tap gets the search's pieces.

### The report
- A sample's error is its distance from the nearest point of the piece that stands for it. At the
  finest tolerance that's accepted, rounding can put it over by a ten-thousandth of the tolerance.
- Errors are given to four places, and one more for each factor of ten that the tolerance is below 1.
  From a tolerance of 1e-9 down, they're given in full.
- If the old fit isn't valid, the handles saved may be negative.

### The SVG's box
- Ink or a handle that only touches the page's edge doesn't move it, and a handle has no ink.
- If a control point is so far out that rounding would swallow the viewBox's margin, the margin on
  that axis is doubled until rule 11 holds.
