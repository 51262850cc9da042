/* emfit: loads end-member curves from a file, and fits distributions to them.
 *
 * The file is plain text. Words are separated by spaces or tabs, and # starts a comment.
 *
 *     edges  2   8   63  250
 *     mud      70  30  0
 *     sand     0   10  90
 *
 * The first line has the edges of the bins, all rising or all falling. Each later line has an end
 * member's name and its amount in each bin, in any unit.
 *
 * The library keeps no state of its own, so several threads may use one set at once.
 */
#ifndef EMFIT_H
#define EMFIT_H

#include <stddef.h>
#include <stdint.h>

typedef enum {
  EMFIT_OK,
  EMFIT_NO_MEMORY,
  EMFIT_UNREADABLE, /* errno says why. */
  EMFIT_NOT_TEXT,
  EMFIT_NO_EDGES,
  EMFIT_BAD_EDGES,
  EMFIT_BAD_NUMBER,
  EMFIT_WRONG_COUNT,
  EMFIT_BAD_AMOUNTS,
  EMFIT_REPEATED_NAME,
  EMFIT_NO_MEMBERS,
  EMFIT_NO_OVERLAP,
  EMFIT_NOT_CONVERGED
} emfit_status;

typedef struct {
  size_t bins;
  size_t members;
  double *edges;   /* There are bins + 1 of these. */
  char **names;    /* One for each member. */
  double **curves; /* One for each member, with a fraction for each bin. Each sums to one. */
} emfit_set;

/* Loads a file into *set. After a failure, *line is the line at fault, or 0 if there isn't one. */
emfit_status emfit_load(const char *path, emfit_set **set, size_t *line);

void emfit_free(emfit_set *set);

/* Returns a hash of the edges, names and curves, to tell whether two loads gave the same set. It
 * catches an accidental change, and isn't cryptographic. */
uint64_t emfit_fingerprint(const emfit_set *set);

/* Looks for a member that can't be told apart from the others: some weighted sum of their curves,
 * with weights of either sign, is closer to its own than 1% of its Euclidean length. *member is the
 * position of one such, or set->members if there's none. */
emfit_status emfit_find_too_alike(const emfit_set *set, size_t *member);

/* Scales the amounts to sum to one, and finds the nonnegative weights whose mix of the curves is
 * closest to them. Writes those weights, scaled to sum to one, to proportions, which needs room for
 * each member. *residual is the Euclidean distance between the mix and the scaled amounts, and
 * *unexplained is the part of those amounts that lies above the mix, from 0 to 1.
 *
 * Returns EMFIT_NO_OVERLAP, and no fit, in two cases:
 * - The best fit gives no member any weight. Either no curve has grains in a bin where the amounts
 *   do, or the overlap is so small that it's lost in rounding.
 * - The fit never settles, and the overlap is so small that its rounding errors are below DBL_MIN,
 *   where they can't be told from a gain.
 * A fit that never settles with a larger overlap returns EMFIT_NOT_CONVERGED. */
emfit_status emfit_fit(const emfit_set *set, const double *amounts, size_t count,
                       double *proportions, double *residual, double *unexplained);

/* Scales amounts in place to sum to one. Fails if one is negative or not finite, or all are 0. */
emfit_status emfit_normalize(double *amounts, size_t count);

const char *emfit_message(emfit_status status);

#endif
