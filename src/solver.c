// Answers the port in solver.stet by calling the library in emfit/.
// files: emfit
// cc: -Iemfit emfit/common.c emfit/fit.c emfit/load.c -lm
#include <errno.h>
#include <string.h>
#include "emfit.h"
#include "stet.h"

static StetOutcome load_failure(emfit_status status, size_t line) {
  if (status == EMFIT_UNREADABLE) return stet_fail("%s", strerror(errno));
  if (line == 0) return stet_fail("%s", emfit_message(status));
  return stet_fail("line %zu: %s", line, emfit_message(status));
}

static StetOutcome solver_EndMembers_load(Text file, StetOutcome ok(EndMembers *result)) {
  emfit_set *set;
  size_t line;
  emfit_status status = emfit_load(file.data, &set, &line);
  return status == EMFIT_OK ? ok((EndMembers *)set) : load_failure(status, line);
}

static Catalog solver_EndMembers_catalog(EndMembers *self) {
  const emfit_set *set = (const emfit_set *)self;
  Catalog catalog = {.edges = {set->edges, set->bins + 1}};
  for (size_t i = 0; i < set->members; i++) {
    stet_push(&catalog.names, stet_bytes(set->names[i], strlen(set->names[i])));
  }
  return catalog;
}

static StetOutcome solver_EndMembers_fit(EndMembers *self, F64Slice amounts,
                                         StetOutcome ok(FitOrNone result)) {
  const emfit_set *set = (const emfit_set *)self;
  Fit fit = {.proportions = {stet_allocate(set->members * sizeof(double)), set->members}};
  emfit_status status =
      emfit_fit(set, amounts.data, amounts.size, fit.proportions.data, &fit.residual);
  if (status == EMFIT_NO_OVERLAP) return ok((FitOrNone){.is_some = false});
  if (status != EMFIT_OK) return stet_fail("%s", emfit_message(status));
  return ok((FitOrNone){.is_some = true, .value = fit});
}

static void solver_free_EndMembers(EndMembers *self) { emfit_free((emfit_set *)self); }
