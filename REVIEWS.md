# Reviews

## 2027-01-09, at 1e54c22
One bug, which is about time. No wrong curve, lost stroke or panic was found.

### What was tried
- 12,000 generated strokes: handwriting, mouse strokes, flicks, retraced and ruled lines, rests and
  pins, at scales from 1e-95 to 1e90. A separate script checked the ends, the pins, the marks on
  kinks, the reported counts and largest errors against their limits, and that pins end a warning.
  On the shorter strokes, it checked that none strays with no warning. Each was also run on a page
  that it touches or nearly does: the report was the same, and no ink or handle was cut off.
- The CSV: a byte order mark, CRLF, blank lines, short and long rows, an open quote, a column or a
  header twice, odd numbers, and names with quotes, direction marks and Unicode's spaces. A link, a
  folder, a full disk, and the program's own output as its input.
- `--page` at its limits and misspelled, and samples on its corners. The SVG wasn't viewed in a renderer.
- 18 shapes of stroke, timed at 1,000, 4,000 and 30,000 samples.

### Bug: a stroke with many ruled lines takes minutes
**Input.** A pen whose samples come in close pairs, so that every second step counts as a ruled line.
This stroke runs straight, and ends in a hook. It has 4,003 samples:

    awk -v n=2000 'BEGIN { print "x,y"
      for (i = 0; i < n; i++) print 25*i ",0\n" 25*i+1 ",0"
      print 25*n ",9\n" 25*n+300 ",9\n" 25*n+300 ",0" }' | tmp/main

**The right answer** is its 4 pieces, in a second or so. README.md says that 1,000 samples take about
0.15 s, that straightening ruled lines takes two to four times as long, and that the slowest case
takes 9 s for 1,000. With both ends of the hook's long step pinned, it gets 4 pieces in 0.2 s.

**What it did.** It gave 4 pieces after **159 s**, with nothing printed until then. The time grows
faster than the stroke: 3 s for `n=250`, 10 s for 500, 26 s for 1000 and 115 s for 1500.

It happens on an ordinary canvas too. This circle, drawn round and round, took **128 s** for 30,000
samples, and 5 s for 1,000. With 30,000 samples evenly spaced, 12.5 apart, it takes 2 s.

    awk 'BEGIN { print "x,y"; for (i = 0; i < 30000; i++) { a = (int(i/2)*25 + i%2) / 300
      printf "%.2f,%.2f\n", 400 + 300*cos(a), 400 + 300*sin(a) } }' | tmp/main

### For the owner to decide
README.md or NOTES.md allows each of these, but each could hurt an artist.

1. **A page can grow and shift with no warning, even when all the ink is well inside it.** An arch of
   101 samples, (100 + 6i, 430 - 16i(1 - i/100)) to two places, stays 30 units below the top of
   `--page 800x600`. But one handle is above the top, so the SVG is 638.58 high, and its viewBox starts
   at y = -38.58. Placed by its corner, it's 39 pixels lower than the page's other drawings, which is
   what `--page` was meant to end. Ink on the left or top edge shifts it too. NOTES.md has the open
   question. Should the page win over a handle, or should the report at least say that it grew?
2. **Clicked lines in a row come out as wide curves, with no warning.** The W (100,300) (200,100)
   (300,300) (400,100) (500,300) becomes two pieces with no corner, and the report has
   `largest error 0.0000` and `3 detected, 0 kept`. On that page, its handles also shift the SVG by
   251 pixels. A clicked square of side 200 comes out as a blob, with no corner detected. Pins are the
   cure, but nothing tells the artist that they're needed.
3. **One ruled line that can't be straightened leaves the stroke's others bent, even across a pin.**
   (0,0) (5,2) (11,2) (311,2) (312,-1) (312,-4) (310,-10) (308,-12) keeps its long line straight. Pin
   its last sample and go on to (308,-21) (608,-21) (608,-12), and that line bows by about 55. Both lines
   do get a warning.
4. **A smooth curve can get corners at ruled lines that nobody ruled.** The bug's circle gets 499, and
   the evenly spaced one gets none.

## 2027-01-09, at e20f87e
A second look, at what the review above left out. No new bug was found. The code hasn't changed, so
that review's bug and questions still stand.

### What was tried
- Pressure, on 6,000 generated strokes with rests, pins and closed loops, at `-p` from 0 to 1 and `-t`
  from 0.1 to 10. A separate script walked each curve, and met every sample in order, with its
  pressure. It also compared the marked corners with the report's count, and, where no position comes
  twice, measured the largest and mean errors.
- Known answers. In 3,000 shaky polylines with turns of 60 to 179 degrees, each corner was found within
  3 units and none was made up, but for one stroke that gave some up to the limit on pieces. 11,000
  sparsely sampled lines, arcs and waves were compared with the true shape, and so were their old fits.
- 40 shuffled drawings with some strokes twice, against each stroke alone, their SVG's pressure, and
  the pieces that legacy/ gives when it's built by itself.
- Time, with four running at once: 161 strokes of 2,000 samples at `-t` from 0.01 to 30 (at most 4 s),
  3,000 flicks and ruled lines with short ends (at most 2.3 s), and strokes of up to two million
  samples. A million of handwriting took 133 s. The slowest kind was a ruled line with a dense, short
  end, at 9 to 15 s for each 1,000 samples, which is near README.md's worst.
- Options spelled oddly or given twice, closed or full standard streams, and the program run through a
  link, or without main.foreign.
- This machine has no SVG renderer, so the SVG still hasn't been viewed in one.

### For the owner to decide
README.md or NOTES.md allows both of these.

1. **A quick, nearly straight stroke can get a hitch or an S that the old fit didn't have,** with no
   warning and no handle saved. (400,400) (393.56,395.23) (348.64,361.67) (227.97,268.89) (-1.76,81.11)
   lies on a gentle arc, and the old fit keeps within 1.1 of it. The new fit leaves it by 12.5, with a
   sharp jog at the fourth sample, and yet reports `largest error 0.0000`, against the old 0.1048.
   This flick ends in a straight run, which comes out as a wide S:

       (400,400) (399.14,401.61) (399.99,403.35) (400.29,406.98) (405.22,411.17) (409.97,427.5)
       (429.69,460.21) (471.87,528.19) (512.45,597.14) (553.97,665.52)

   It's rare. Of 6,000 sparse strokes, 13 were more than 5 off where the old fit was within 2, and
   overall the new fit strayed less often than the old. When no piece is saved, should the curve that
   keeps closer to the steps win?
2. **A pen that trembles in place gets many pieces where one would do.** These 200 samples are all on
   four neighboring pixels, so one piece through their middle is within 0.71 of each. They get 8
   pieces, with 25 handles in a dot (the old fit has 72 pieces). 30,000 such samples got 2,082 pieces.

       awk 'BEGIN { print "x,y"; s = 1; for (i = 0; i < 200; i++) { s = s*75 % 65537
         print 100 + s%2 "," 100 + int(s/2)%2 } }' | tmp/main
