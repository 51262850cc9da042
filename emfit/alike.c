/* Finds an end member that can't be told apart from the others, by the Gram-Schmidt method.
 *
 * The curves are scaled to length 1, and turned one at a time into axes that have length 1 and are
 * at right angles. Each axis is a weighted sum of the curves so far. If a curve's weights in all
 * the axes have length w, then its distance from the other curves so far is 1 / w.
 *
 * More curves can only shorten that distance, so the search stops at the first that's too short.
 * It has to: past that point, rounding could grow enough to blame an end member that's distinct.
 */
#include <math.h>
#include <stdlib.h>

#include "emfit.h"

#define LEAST_DISTANCE 0.01

static double dot(const double *a, const double *b, size_t count) {
  double total = 0;
  size_t i;

  for (i = 0; i < count; i++) total += a[i] * b[i];
  return total;
}

/* Looks among the first `count` members. `axes` has a row for each, with a cell for each bin and
 * then a weight for each of them. `squares` adds up each one's squared weights. Both begin as 0. */
static size_t search(const emfit_set *set, size_t count, double *axes, double *squares) {
  size_t bins = set->bins, width = bins + count, member, earlier, i;

  for (member = 0; member < count; member++) {
    const double *curve = set->curves[member];
    double *axis = axes + member * width, *weights = axis + bins;
    double length = sqrt(dot(curve, curve, bins));

    for (i = 0; i < bins; i++) axis[i] = curve[i] / length;
    weights[member] = 1;
    for (earlier = 0; earlier < member; earlier++) {
      const double *other = axes + earlier * width;
      double overlap = dot(axis, other, bins);
      for (i = 0; i < width; i++) axis[i] -= overlap * other[i];
    }

    length = sqrt(dot(axis, axis, bins));
    if (length < LEAST_DISTANCE) return member;
    for (i = 0; i < width; i++) axis[i] /= length;

    for (i = 0; i <= member; i++) {
      squares[i] += weights[i] * weights[i];
      if (1 / sqrt(squares[i]) < LEAST_DISTANCE) return i;
    }
  }
  return set->members;
}

emfit_status emfit_find_too_alike(const emfit_set *set, size_t *member) {
  /* There can't be more axes than bins, so one more member than that is sure to be enough. */
  size_t count = set->members > set->bins ? set->bins + 1 : set->members;
  double *axes = calloc(count, (set->bins + count) * sizeof *axes);
  double *squares = calloc(count, sizeof *squares);
  emfit_status status = axes && squares ? EMFIT_OK : EMFIT_NO_MEMORY;

  if (status == EMFIT_OK) *member = search(set, count, axes, squares);
  free(axes);
  free(squares);
  return status;
}
