/* Nonnegative least squares, by Lawson and Hanson's active-set method.
 *
 * The curves are the columns of a matrix, with the distribution as one more column. Members join
 * and leave the mix one at a time, and the rows are rotated so that the columns of those in the mix
 * stay upper triangular. Rotations keep lengths, so the best weights don't change.
 */
#include <float.h>
#include <math.h>
#include <stdlib.h>

#include "emfit.h"

/* The method usually takes about one step for each member. Only rounding could make it cycle. */
#define STEPS_PER_MEMBER 100

typedef struct {
  size_t bins, members;
  double *cells;   /* Row by row. Each row has a cell for each member, and then the target's. */
  size_t *order;   /* The members, beginning with those in the mix. */
  size_t in_mix;   /* How many are in the mix. Member order[i] has its diagonal in row i. */
  double *weights; /* By member. They're never negative, and are 0 outside the mix. */
  double *trial;   /* By position in order. The mix's best weights, whatever their signs. */
  double noise;    /* A length up to this may be only rounding. No column is longer than 1. */
} workspace;

#define CELL(w, row, column) ((w)->cells[(row) * ((w)->members + 1) + (column)])
#define TARGET(w, row) CELL(w, row, (w)->members)

/* Rotates two rows so that the lower has a zero in this column. */
static void eliminate(workspace *w, size_t upper, size_t lower, size_t column) {
  double a = CELL(w, upper, column), b = CELL(w, lower, column), length, cosine, sine;
  size_t j;

  /* A smaller number has too few digits to give an accurate rotation, and counts for nothing. */
  if (fabs(b) >= DBL_MIN) {
    length = hypot(a, b);
    cosine = a / length;
    sine = b / length;
    for (j = 0; j <= w->members; j++) {
      a = CELL(w, upper, j);
      b = CELL(w, lower, j);
      CELL(w, upper, j) = cosine * a + sine * b;
      CELL(w, lower, j) = cosine * b - sine * a;
    }
  }
  CELL(w, lower, column) = 0;
}

/* The rows below the mix's hold what the mix can't match: of the target, and of each other curve.
 * Returns how far that part of the target reaches in the direction of that part of this member's
 * curve. The larger it is, the more the member would shorten the residual. If it's negative, the
 * member could only help with a negative weight. */
static double gain_from(const workspace *w, size_t member) {
  double squares = 0, overlap = 0, length;
  size_t row;

  for (row = w->in_mix; row < w->bins; row++) {
    squares += CELL(w, row, member) * CELL(w, row, member);
    overlap += CELL(w, row, member) * TARGET(w, row);
  }
  length = sqrt(squares);

  /* If only rounding is left of the curve, it's a weighted sum of the mix's, and adds nothing. */
  return length > w->noise ? overlap / length : 0;
}

/* Returns the largest gain that may be only rounding, given an empty mix. That's in proportion to
 * the first member's gain, which is tiny if the target barely overlaps the curves. */
static double negligible_gain(const workspace *w) {
  double largest = 0;
  size_t member;

  for (member = 0; member < w->members; member++) largest = fmax(largest, gain_from(w, member));
  return w->noise * largest;
}

/* Swaps the row that has this column's largest cell into the first row below the mix's. The other
 * rows then turn by small angles where their cells are small, so that the target's bulk in a bin
 * that no curve reaches can't swamp the little that the curves explain. */
static void raise_largest_row(workspace *w, size_t column) {
  size_t largest = w->in_mix, row, j;

  for (row = w->in_mix + 1; row < w->bins; row++) {
    if (fabs(CELL(w, row, column)) > fabs(CELL(w, largest, column))) largest = row;
  }
  for (j = 0; j <= w->members; j++) {
    double cell = CELL(w, largest, j);
    CELL(w, largest, j) = CELL(w, w->in_mix, j);
    CELL(w, w->in_mix, j) = cell;
  }
}

/* Adds the member that helps most. Returns 0 if none helps, which means that the fit is done. */
static int add_best_member(workspace *w, double negligible) {
  double best_gain = negligible;
  size_t best = w->members, member, i;

  for (i = w->in_mix; i < w->members; i++) {
    double gain = gain_from(w, w->order[i]);
    if (gain > best_gain) {
      best_gain = gain;
      best = i;
    }
  }
  if (best == w->members) return 0;

  member = w->order[best];
  w->order[best] = w->order[w->in_mix];
  w->order[w->in_mix] = member;
  raise_largest_row(w, member);
  for (i = w->in_mix + 1; i < w->bins; i++) eliminate(w, w->in_mix, i, member);
  w->in_mix++;
  return 1;
}

static void drop_member(workspace *w, size_t position) {
  size_t member = w->order[position], i;

  w->weights[member] = 0;
  w->in_mix--;
  for (i = position; i < w->in_mix; i++) {
    w->order[i] = w->order[i + 1];
    eliminate(w, i, i + 1, w->order[i]);
  }
  w->order[w->in_mix] = member;
}

static void solve_triangle(workspace *w) {
  size_t i, j;

  for (i = w->in_mix; i-- > 0;) {
    double rest = TARGET(w, i);
    for (j = i + 1; j < w->in_mix; j++) rest -= CELL(w, i, w->order[j]) * w->trial[j];
    w->trial[i] = rest / CELL(w, i, w->order[i]);
  }
}

/* Moves the weights toward the trial, until they reach it or one of them reaches zero. That member
 * is then dropped. Returns whether one was. */
static int move_toward_trial(workspace *w) {
  double step = 1;
  size_t blocker = w->in_mix, i;

  for (i = 0; i < w->in_mix; i++) {
    double weight = w->weights[w->order[i]], reach;
    if (w->trial[i] >= 0) continue;
    reach = weight / (weight - w->trial[i]);
    if (reach <= step) {
      step = reach;
      blocker = i;
    }
  }

  for (i = 0; i < w->in_mix; i++) {
    double *weight = &w->weights[w->order[i]];
    /* Two may reach zero together, and rounding could take the second just past it. */
    *weight = fmax((1 - step) * *weight + step * w->trial[i], 0);
  }
  if (blocker == w->in_mix) return 0;

  drop_member(w, blocker);
  return 1;
}

/* A member can be in the mix with no weight, if its overlap was too small to survive a rotation. */
static int has_weight(const workspace *w) {
  size_t i;

  for (i = 0; i < w->in_mix; i++) {
    if (w->weights[w->order[i]] > 0) return 1;
  }
  return 0;
}

static emfit_status find_weights(workspace *w) {
  double negligible = negligible_gain(w);
  size_t steps = 0;

  while (add_best_member(w, negligible)) {
    if (++steps > STEPS_PER_MEMBER * w->members) {
      /* Below DBL_MIN, rounding stops shrinking with the overlap, and can pass for a gain. */
      return negligible < DBL_MIN ? EMFIT_NO_OVERLAP : EMFIT_NOT_CONVERGED;
    }
    do solve_triangle(w);
    while (move_toward_trial(w));
  }
  return has_weight(w) ? EMFIT_OK : EMFIT_NO_OVERLAP;
}

static void measure_fit(const emfit_set *set, const double *target, const double *weights,
                        double *residual, double *unexplained) {
  double squares = 0, above = 0, total = 0;
  size_t bin, member;

  for (bin = 0; bin < set->bins; bin++) {
    double miss = target[bin];
    for (member = 0; member < set->members; member++) {
      miss -= weights[member] * set->curves[member][bin];
    }
    squares += miss * miss;
    if (miss > 0) above += miss;
    total += target[bin];
  }
  *residual = sqrt(squares);
  *unexplained = above / total; /* Rounding can take both sums past 1, but not this ratio. */
}

static void fill(workspace *w, const emfit_set *set, const double *target) {
  size_t bin, member;

  for (member = 0; member < w->members; member++) {
    w->order[member] = member;
    w->weights[member] = 0;
    for (bin = 0; bin < w->bins; bin++) CELL(w, bin, member) = set->curves[member][bin];
  }
  for (bin = 0; bin < w->bins; bin++) TARGET(w, bin) = target[bin];
}

emfit_status emfit_fit(const emfit_set *set, const double *amounts, size_t count,
                       double *proportions, double *residual, double *unexplained) {
  emfit_status status = EMFIT_NO_MEMORY;
  double *target;
  workspace w;
  size_t bin;

  if (count != set->bins) return EMFIT_WRONG_COUNT;

  w.bins = set->bins;
  w.members = set->members;
  w.in_mix = 0;
  w.noise = 4 * DBL_EPSILON * (double)(w.bins + w.members);
  w.weights = proportions;
  w.cells = calloc(w.bins, (w.members + 1) * sizeof *w.cells);
  w.order = calloc(w.members, sizeof *w.order);
  w.trial = calloc(w.members, sizeof *w.trial);
  target = calloc(w.bins, sizeof *target);

  if (w.cells && w.order && w.trial && target) {
    for (bin = 0; bin < count; bin++) target[bin] = amounts[bin];
    status = emfit_normalize(target, count);
  }
  if (status == EMFIT_OK) {
    fill(&w, set, target);
    status = find_weights(&w);
  }
  if (status == EMFIT_OK) {
    measure_fit(set, target, w.weights, residual, unexplained);
    status = emfit_normalize(proportions, w.members);
  }

  free(w.cells);
  free(w.order);
  free(w.trial);
  free(target);
  return status;
}
