/* What loading and fitting share. */
#include <math.h>

#include "emfit.h"

emfit_status emfit_normalize(double *amounts, size_t count) {
  double largest = 0, total = 0;
  size_t i;

  for (i = 0; i < count; i++) {
    if (!isfinite(amounts[i]) || amounts[i] < 0) return EMFIT_BAD_AMOUNTS;
    if (amounts[i] > largest) largest = amounts[i];
  }
  if (largest == 0) return EMFIT_BAD_AMOUNTS;

  /* Dividing by the largest first keeps the total from overflowing. */
  for (i = 0; i < count; i++) {
    amounts[i] /= largest;
    total += amounts[i];
  }
  for (i = 0; i < count; i++) amounts[i] /= total;
  return EMFIT_OK;
}

const char *emfit_message(emfit_status status) {
  switch (status) {
    case EMFIT_OK: return "no error";
    case EMFIT_NO_MEMORY: return "out of memory";
    case EMFIT_UNREADABLE: return "the file can't be read";
    case EMFIT_NOT_TEXT: return "the file isn't plain text";
    case EMFIT_NO_EDGES: return "the file has to begin with a line of edges";
    case EMFIT_BAD_EDGES: return "expected two or more edges, all rising or all falling";
    case EMFIT_BAD_NUMBER: return "expected a finite decimal number";
    case EMFIT_WRONG_COUNT: return "expected a name and one amount for each bin";
    case EMFIT_BAD_AMOUNTS: return "amounts can't be negative, or all zero";
    case EMFIT_REPEATED_NAME: return "the name is already in use";
    case EMFIT_NO_MEMBERS: return "the file has no end members";
    case EMFIT_NO_OVERLAP: return "no end member has grains of these sizes";
    case EMFIT_NOT_CONVERGED: return "the fit didn't converge";
  }
  return "unknown status";
}
