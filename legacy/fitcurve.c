#include "fitcurve.h"

#include <math.h>
#include <stdlib.h>

/* A fit is tried again with better parameters, unless it misses by too much to be worth it. */
enum { MAX_PASSES = 8, HOPELESS_TOLERANCES = 6 };

static fc_point add(fc_point a, fc_point b) { return (fc_point){a.x + b.x, a.y + b.y}; }
static fc_point sub(fc_point a, fc_point b) { return (fc_point){a.x - b.x, a.y - b.y}; }
static fc_point scale(fc_point a, double s) { return (fc_point){a.x * s, a.y * s}; }
static double dot(fc_point a, fc_point b) { return a.x * b.x + a.y * b.y; }
static double length(fc_point a) { return sqrt(dot(a, a)); }
static bool same(fc_point a, fc_point b) { return a.x == b.x && a.y == b.y; }

static fc_point point_at(const fc_cubic *c, double t) {
  double s = 1 - t;
  return add(add(scale(c->p[0], s * s * s), scale(c->p[1], 3 * s * s * t)),
             add(scale(c->p[2], 3 * s * t * t), scale(c->p[3], t * t * t)));
}

/* Spaces the parameters as the points are spaced, and returns the length of the run. */
static double place_by_chord_length(const fc_point *points, size_t count, double *places) {
  places[0] = 0;
  for (size_t i = 1; i < count; i++) places[i] = places[i - 1] + length(sub(points[i], points[i - 1]));

  double total = places[count - 1];
  if (total > 0) {
    for (size_t i = 1; i < count; i++) places[i] /= total;
  }
  places[count - 1] = 1;
  return total;
}

/* Chooses the lengths of the two handles by least squares. */
static fc_cubic solve_handles(const fc_point *points, size_t count, const double *places,
                              fc_point leaving, fc_point arriving, double run_length) {
  fc_point start = points[0], end = points[count - 1];
  double c00 = 0, c01 = 0, c11 = 0, x0 = 0, x1 = 0;
  for (size_t i = 1; i + 1 < count; i++) {
    double t = places[i], s = 1 - t, b1 = 3 * s * s * t, b2 = 3 * s * t * t;
    fc_point rest = sub(sub(points[i], start), scale(sub(end, start), b2 + t * t * t));
    c00 += b1 * b1;
    c01 += b1 * b2;
    c11 += b2 * b2;
    x0 += b1 * dot(leaving, rest);
    x1 -= b2 * dot(arriving, rest);
  }
  c01 *= -dot(leaving, arriving);

  /* With no clear solution, or one that turns a handle around, each is a third of the run. */
  double out = run_length / 3, in = run_length / 3, det = c00 * c11 - c01 * c01;
  if (det > 1e-9 * c00 * c11) {
    double a = (x0 * c11 - x1 * c01) / det, b = (x1 * c00 - x0 * c01) / det;
    if (a > 1e-6 * run_length && b > 1e-6 * run_length) {
      out = a;
      in = b;
    }
  }
  return (fc_cubic){{start, add(start, scale(leaving, out)), sub(end, scale(arriving, in)), end}};
}

/* Moves each parameter toward its point by one step of Newton's method, keeping them in order. */
static void improve_places(const fc_point *points, size_t count, const fc_cubic *c, double *places) {
  fc_point d0 = sub(c->p[1], c->p[0]), d1 = sub(c->p[2], c->p[1]), d2 = sub(c->p[3], c->p[2]);
  for (size_t i = 1; i + 1 < count; i++) {
    double t = places[i], s = 1 - t;
    fc_point miss = sub(point_at(c, t), points[i]);
    fc_point velocity = add(add(scale(d0, 3 * s * s), scale(d1, 6 * s * t)), scale(d2, 3 * t * t));
    fc_point turning = add(scale(sub(d1, d0), 6 * s), scale(sub(d2, d1), 6 * t));
    double slope = dot(velocity, velocity) + dot(miss, turning);
    if (slope > 0) t -= dot(miss, velocity) / slope;
    places[i] = t > 1 ? 1 : t > places[i - 1] ? t : places[i - 1];
  }
}

static double largest_error(const fc_point *points, size_t count, const fc_cubic *c,
                            const double *places, size_t *worst) {
  double largest = 0;
  *worst = count / 2;
  for (size_t i = 1; i + 1 < count; i++) {
    fc_point miss = sub(point_at(c, places[i]), points[i]);
    double squared = dot(miss, miss);
    if (isnan(squared)) return INFINITY;
    if (squared > largest) {
      largest = squared;
      *worst = i;
    }
  }
  return sqrt(largest);
}

bool fc_fit_run(const fc_point *points, size_t count, fc_point leaving, fc_point arriving,
                double tolerance, fc_cubic *curve, double *places, size_t *worst) {
  double run_length = place_by_chord_length(points, count, places);
  for (int pass = 1;; pass++) {
    *curve = solve_handles(points, count, places, leaving, arriving, run_length);
    double error = largest_error(points, count, curve, places, worst);
    if (error <= tolerance) return true;
    if (pass == MAX_PASSES || error > HOPELESS_TOLERANCES * tolerance) return false;
    improve_places(points, count, curve, places);
  }
}

/* The direction of travel at a point, from the nearest points on each side that aren't on it. */
static fc_point tangent_at(const fc_point *points, size_t count, size_t at) {
  size_t before = at, after = at;
  while (before > 0 && same(points[before], points[at])) before--;
  while (after + 1 < count && same(points[after], points[at])) after++;

  fc_point way = sub(points[after], points[before]);
  if (same(points[after], points[before])) way = sub(points[after], points[at]);
  double size = hypot(way.x, way.y);
  return size > 0 ? (fc_point){way.x / size, way.y / size} : (fc_point){1, 0};
}

bool fc_fit_stroke(const fc_point *points, size_t count, double tolerance, fc_emit *emit,
                   void *context) {
  double *places = calloc(count, sizeof *places);
  /* The ends of the runs that are still to be fitted, with the nearest on top. A long zigzag
   * splits too deeply for recursion. */
  size_t *ends = calloc(count, sizeof *ends);
  bool has_memory = places && ends;

  size_t first = 0, pending = 0;
  if (has_memory) ends[pending++] = count - 1;
  while (pending > 0) {
    size_t last = ends[pending - 1], worst;
    fc_cubic curve;
    if (fc_fit_run(points + first, last - first + 1, tangent_at(points, count, first),
                   tangent_at(points, count, last), tolerance, &curve, places, &worst)) {
      emit(context, first, last, &curve, places);
      first = last;
      pending--;
    } else {
      ends[pending++] = first + worst;
    }
  }

  free(places);
  free(ends);
  return has_memory;
}
