// The C side of fitter.stet, which only converts between Stet's types and the old module's.
// files: legacy
// cc: -O2 -ffp-contract=off -Ilegacy legacy/fitcurve.c -lm
#include <stdlib.h>
#include <string.h>
#include "fitcurve.h"
#include "stet.h"

_Static_assert(sizeof(fc_point) == 2 * sizeof(double), "a list of coordinates is a list of points");

static fc_point to_old(Point point) { return (fc_point){point.x, point.y}; }
static Point from_old(fc_point point) { return (Point){point.x, point.y}; }

static Piece piece_of(size_t first, size_t last, const fc_cubic *curve, double *places) {
  return (Piece){
    .first = first,
    .last = last,
    .curve = {from_old(curve->p[0]), from_old(curve->p[1]), from_old(curve->p[2]), from_old(curve->p[3])},
    .places = {places, last - first + 1},
  };
}

static PieceOrNone fitter_fit_run(F64Slice xy, Point leaving, Point arriving, double tolerance) {
  size_t count = xy.size / 2, worst;
  double *places = stet_allocate(count * sizeof *places);
  fc_cubic curve;
  bool fits = fc_fit_run((const fc_point *)xy.data, count, to_old(leaving), to_old(arriving),
                         tolerance, &curve, places, &worst);
  if (!fits) return (PieceOrNone){.is_some = false};
  return (PieceOrNone){.is_some = true, .value = piece_of(0, count - 1, &curve, places)};
}

static void keep_piece(void *pieces, size_t first, size_t last, const fc_cubic *curve, const double *places) {
  // The old module reuses `places` for its next run.
  size_t size = (last - first + 1) * sizeof *places;
  stet_push((PieceList *)pieces, piece_of(first, last, curve, memcpy(stet_allocate(size), places, size)));
}

static PieceList fitter_fit_stroke(F64Slice xy, double tolerance) {
  PieceList pieces = {0};
  if (!fc_fit_stroke((const fc_point *)xy.data, xy.size / 2, tolerance, keep_piece, &pieces)) abort();
  return pieces;
}
