# Reviews

## 2027-01-09, at 1e54c22
One bug, which is about time. No wrong curve, lost stroke or panic was found.

### What was tried
- 12,000 generated strokes: handwriting, mouse strokes, flicks, retraced and ruled lines, rests and
  pins, at scales from 1e-95 to 1e90. A separate script checked the ends, the pins, the marks on
  kinks, the reported counts and largest errors against their limits, and that pins end a warning.
  On the shorter strokes, it checked that none strays with no warning. Each was also run on a page
  that it touches or nearly does: the report was the same, and no ink or handle was cut off.
- The CSV: a byte order mark, CRLF, blank lines, short and long rows, an open quote, a column or a
  header twice, odd numbers, and names with quotes, direction marks and Unicode's spaces. A link, a
  folder, a full disk, and the program's own output as its input.
- `--page` at its limits and misspelled, and samples on its corners. The SVG wasn't viewed in a renderer.
- 18 shapes of stroke, timed at 1,000, 4,000 and 30,000 samples.

### Bug: a stroke with many ruled lines takes minutes
**Input.** A pen whose samples come in close pairs, so that every second step counts as a ruled line.
This stroke runs straight, and ends in a hook. It has 4,003 samples:

    awk -v n=2000 'BEGIN { print "x,y"
      for (i = 0; i < n; i++) print 25*i ",0\n" 25*i+1 ",0"
      print 25*n ",9\n" 25*n+300 ",9\n" 25*n+300 ",0" }' | tmp/main

**The right answer** is its 4 pieces, in a second or so. README.md says that 1,000 samples take about
0.15 s, that straightening ruled lines takes two to four times as long, and that the slowest case
takes 9 s for 1,000. With both ends of the hook's long step pinned, it gets 4 pieces in 0.2 s.

**What it did.** It gave 4 pieces after **159 s**, with nothing printed until then. The time grows
faster than the stroke: 3 s for `n=250`, 10 s for 500, 26 s for 1000 and 115 s for 1500.

It happens on an ordinary canvas too. This circle, drawn round and round, took **128 s** for 30,000
samples, and 5 s for 1,000. With 30,000 samples evenly spaced, 12.5 apart, it takes 2 s.

    awk 'BEGIN { print "x,y"; for (i = 0; i < 30000; i++) { a = (int(i/2)*25 + i%2) / 300
      printf "%.2f,%.2f\n", 400 + 300*cos(a), 400 + 300*sin(a) } }' | tmp/main

### For the owner to decide
README.md or NOTES.md allows each of these, but each could hurt an artist.

1. **A page can grow and shift with no warning, even when all the ink is well inside it.** An arch of
   101 samples, (100 + 6i, 430 - 16i(1 - i/100)) to two places, stays 30 units below the top of
   `--page 800x600`. But one handle is above the top, so the SVG is 638.58 high, and its viewBox starts
   at y = -38.58. Placed by its corner, it's 39 pixels lower than the page's other drawings, which is
   what `--page` was meant to end. Ink on the left or top edge shifts it too. NOTES.md has the open
   question. Should the page win over a handle, or should the report at least say that it grew?
2. **Clicked lines in a row come out as wide curves, with no warning.** The W (100,300) (200,100)
   (300,300) (400,100) (500,300) becomes two pieces with no corner, and the report has
   `largest error 0.0000` and `3 detected, 0 kept`. On that page, its handles also shift the SVG by
   251 pixels. A clicked square of side 200 comes out as a blob, with no corner detected. Pins are the
   cure, but nothing tells the artist that they're needed.
3. **One ruled line that can't be straightened leaves the stroke's others bent, even across a pin.**
   (0,0) (5,2) (11,2) (311,2) (312,-1) (312,-4) (310,-10) (308,-12) keeps its long line straight. Pin
   its last sample and go on to (308,-21) (608,-21) (608,-12), and that line bows by about 55. Both lines
   do get a warning.
4. **A smooth curve can get corners at ruled lines that nobody ruled.** The bug's circle gets 499, and
   the evenly spaced one gets none.
