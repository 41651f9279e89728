# Notes

## Open questions about the spec
None.

## Rules that must always hold
1. Every point that I drew is within the tolerance of the finished curve.
2. The curve starts and ends exactly where I did, and has a join exactly on each corner that I pinned.
3. The curve has no gaps: each piece starts exactly where the one before it ends.
4. I never get more pieces than a valid old fit would have given me.
5. Every join that isn't smooth is marked as a corner. It's a pinned or detected corner, or else a
   kink in a valid old fit that the search couldn't match.
6. The pressure along the curve is within its own tolerance of how hard I pressed.
7. The errors that are reported are measured from the curves, and not taken from the fitter.
8. A line that I ruled stays within the tolerance of straight, or the report names it.
9. Each stroke in my drawing gets exactly the curves and pressure that it would get alone.
10. The SVG is well formed, and has exactly the names, curves, corners and pressure that the JSON has.
11. No ink or handle is cut off at the SVG's edge. The SVG grows past the page if it has to.
12. A page moves nothing: each path is exactly what it would be without one.
13. With a page, one unit of my drawing is one pixel of the SVG, across and down.
14. With a page, the SVG shows exactly that page, or the report says that it doesn't.

## Other rules
- legacy/ stands in for the old module, and the handles saved are counted against it. It knows
  nothing of pins, so it's run on each stretch between them.
- An old fit is valid if it keeps rules 1 to 3, even if it swings wide or bends a ruled line.
- A detected corner gives way to rule 4. A pinned corner never does.
- Pressure never adds a piece. Its stops are reported, but aren't counted as handles.
- A step that isn't a ruled line may bow as far as it can without swinging wide, unless the old fit
  is written for straying less. That's decided for the whole stroke, and not between pins.
- A handle is anything that an artist can drag: each end, each join, and two control points a piece.
- A sample's reported error is its distance from the nearest point of the piece that stands for it.
- Errors are reported to four places, and one more for each factor of ten that the tolerance is
  below 1. From a tolerance of 1e-9 down, they're given in full.
- An old fit that isn't valid is marked so in the report, and the handles saved may then be negative.
- If the search can't match a valid old fit even with no detected corners, the old fit is the result.
  But if that swings wide, a slower search with many more directions is tried first.
  An old fit's kinks count as neither detected nor kept.
- A curve swings wide if it may leave the line between two neighboring samples by more than half
  that line's length plus the tolerance.
- A step at an end of the stroke needs no neighbor there to be a ruled line, and steps are neighbors
  even across a pin.
- A curve that keeps to its ruled lines anyway gets no corners for them. An end of one is counted
  only if the curve turns there and it isn't pinned, and then only once.
- Detected corners are given up to make room for straight ruled lines. If that isn't enough, the old
  fit is the result if it strays nowhere. The slower search isn't tried for them.
- If more than 16 ruled lines would share a piece with an earlier one, they're straightened by a lighter
  search, which may take a few more pieces. If it takes too many, the usual search is tried too, but
  only on a stroke of at most 250 positions.
- A stretch between pins that's straightened by itself is held to its own old pieces, and to the lines
  that are ruled in the whole stroke. Each line that stays bent gets a warning.
- If other stretches had spent its spare pieces, they're fitted by themselves too, in order, until the
  stroke is within rule 4. That can cost them corners, however sharp, and as a last resort a line
  that was straight only with those pieces.
- No stretch is straightened by itself if that would mix an old fit's kink with the search's curves.
  legacy/ hasn't been seen to make a kink.
- An old fit that swings wide isn't chosen for keeping the ruled lines straight, since it may be far
  off the canvas. The lines stay bent, with warnings.
- Any other corner is a turn of at least 45 degrees between arms six tolerances long, where the stroke
  bends the same way by at most a third as much at the arms' ends. So a wider tolerance makes more
  tight bends into corners, and there's none within an arm's length of an end or a pin.
- A corner goes on the sample that sticks out farthest, unless that one doesn't keep the rule above.
  Then it's on the one that turns most.
- A join is smooth if its two handles are in line to a millionth of a radian, plus what rounding
  their coordinates could turn them. So a piece that's shorter than about a billionth of its
  coordinates, or than 1e-144, may have a handle that's askew or has no length.
- When corners have to be given up, the bluntest go first, even one that costs no piece itself.
  Keeping the last one that goes would have taken too many pieces.
- Joins are always on samples. Repeats of one position are one spot, so pinning several makes one join.
- A tap keeps the search's curve if that's one piece, even where the old fit strays less. Otherwise its
  piece goes through the middle, and passes every position there but the first and the last. So the
  pressure between them changes in jumps.
- If a tap's sample is so nearly the tolerance from the middle that rounding takes that piece out of
  its reach, rule 1 wins, and the tap keeps the search's pieces.
- A stroke of one position is one piece of no length. A stroke with no samples is refused.
- A stroke that ends where it began isn't closed, so its two ends needn't meet smoothly.
- With no pressure column, the pressure is 1. A blank pressure and an unknown column are refused.
- Coordinates are from -1e100 to 1e100, and the tolerance from 1e-100 to 1e100, so that their squares
  fit in a float.
- The limit for a tolerance that's too fine is 1e-12. Right at it, rounding is still a ten-thousandth
  of the tolerance, so a reported error can be over by that much.
- All of Unicode's spaces are trimmed from a name, so that a no-break space can't split a stroke
  unseen, or be a whole name. A tab or a line break is trimmed at an end, and refused inside.
- A name can't have U+0000 to U+001F, U+007F to U+009F, U+FFFE or U+FFFF.
- A message quotes a name as a JSON string. A character that would disturb a terminal, such as a mark
  that changes the direction of text, is written there as a `\u` escape.
- A width is too fine by the samples' coordinates, as a tolerance is, and the first such stroke is
  named. If both are too fine, the tolerance is what's reported. The default width is never refused.
- If a control point is so far out that rounding would swallow the viewBox's margin, the margin on
  that axis is doubled until rule 11 holds.
- An edge of the page moves only if the curve's own ink, or a handle, would cross it. Touching it
  isn't crossing it, and a handle has no ink. It then goes where it would be with no page.
- A drawing's first sample that's off the page is the first in the input, whichever edge it's past.
- If `--width` and `--page` are both given without `--svg`, the message names both.
