/* The old module: fits cubic Bezier curves to digitized points, by the method of
 * Philip Schneider's "An Algorithm for Automatically Fitting Digitized Curves" (1990).
 * It keeps no state, so it may be called from several threads at once. */
#ifndef FITCURVE_H
#define FITCURVE_H

#include <stdbool.h>
#include <stddef.h>

typedef struct { double x, y; } fc_point;
typedef struct { fc_point p[4]; } fc_cubic;

/* Fits one cubic from the first of `count` points (at least 1) to the last. `leaving` and
 * `arriving` are unit vectors, and give the direction of travel at its two ends.
 *
 * Fills `places` with each point's parameter on the curve. They rise from 0 to 1.
 * Returns whether every point is within `tolerance` of its place. If not, `worst` is the index
 * of the farthest, which is never the first or the last. */
bool fc_fit_run(const fc_point *points, size_t count, fc_point leaving, fc_point arriving,
                double tolerance, fc_cubic *curve, double *places, size_t *worst);

/* Receives a curve for points[first..=last], with a place for each of those points. */
typedef void fc_emit(void *context, size_t first, size_t last, const fc_cubic *curve,
                     const double *places);

/* Fits all `count` points (at least 1), splitting at the worst point until each run fits, and
 * emits the curves in order. Returns false if there wasn't enough memory. */
bool fc_fit_stroke(const fc_point *points, size_t count, double tolerance, fc_emit *emit,
                   void *context);

#endif
