# Notes

## Open questions about the spec
- **The old C module wasn't supplied.** legacy/ stands in for it, written from the spec's
  description: a least-squares fitter for one cubic, and a split at the worst point. The handles
  saved are counted against that, and the real module may give other counts.
- **What makes an old fit "valid"?** Here, it keeps rules 1 to 3 below. The old module knows nothing
  of pins, so it's run on each stretch between them. It isn't faulted for ignoring pressure or for
  missing a corner that nobody pinned.
- **What if a detected corner would cost more pieces than the old fit has?** Rule 4 wins, and the
  corner is given up. A pinned corner never is.
- **May pressure add pieces?** Here it never does, since that could break rule 4. It has a track of
  its own along the curve, whose stops are reported but aren't counted as handles.

## Rules that must always hold
1. Every point that I drew is within the tolerance of the finished curve.
2. The curve starts and ends exactly where I did, and has a join exactly on each corner that I pinned.
3. The curve has no gaps: each piece starts exactly where the one before it ends.
4. I never get more pieces than a valid old fit would have given me.
5. The curve is smooth at every join but a pinned or detected corner.
6. The pressure along the curve is within its own tolerance of how hard I pressed.
7. The errors that are reported are measured from the curves, and not taken from the fitter.
