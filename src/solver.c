// Answers the port in solver.stet by calling the library in emfit/.
// files: emfit
// cc: -Iemfit emfit/alike.c emfit/common.c emfit/fit.c emfit/load.c -lm
#include <errno.h>
#include <limits.h>
#include <stdio.h>
#include <stdlib.h>
#include <string.h>
#include "emfit.h"
#include "stet.h"

// Returns the file's set, or NULL with the reason in `problem`.
static emfit_set *load(const char *path, Text *problem) {
  emfit_set *set;
  size_t line;
  emfit_status status = emfit_load(path, &set, &line);
  if (status == EMFIT_OK) return set;

  const char *reason = status == EMFIT_UNREADABLE ? strerror(errno) : emfit_message(status);
  char with_line[200];
  snprintf(with_line, sizeof with_line, "line %zu: %s", line, reason);
  *problem = stet_string(line > 0 ? with_line : reason);
  return NULL;
}

static StetOutcome solver_read_catalog(Text file, StetOutcome ok(Catalog result)) {
  char path[PATH_MAX];
  if (!realpath(file.data, path)) return stet_fail("%s", strerror(errno));

  Text problem;
  emfit_set *set = load(path, &problem);
  if (!set) return stet_fail("%.*s", (int)problem.size, problem.data);

  size_t too_alike;
  emfit_status status = emfit_find_too_alike(set, &too_alike);
  if (status != EMFIT_OK) {
    emfit_free(set);
    return stet_fail("%s", emfit_message(status));
  }

  Catalog catalog = {.too_alike = {.is_some = too_alike < set->members, .value = too_alike}};
  catalog.source.real_path = stet_bytes(path, strlen(path));
  catalog.source.fingerprint = emfit_fingerprint(set);
  stet_append(&catalog.edges, set->edges, set->bins + 1);
  for (size_t i = 0; i < set->members; i++) {
    stet_push(&catalog.names, stet_bytes(set->names[i], strlen(set->names[i])));
  }
  emfit_free(set);
  return ok(catalog);
}

static EndMembers *solver_EndMembers_load(Source source) {
  char path[PATH_MAX];
  snprintf(path, sizeof path, "%.*s", (int)source.real_path.size, source.real_path.data);

  Text problem = stet_string("it has changed since the service started");
  emfit_set *set = load(path, &problem);
  if (set && emfit_fingerprint(set) == source.fingerprint) return (EndMembers *)set;

  // Returning a failure would leave this process running, and its sandbox can't open a file that
  // was put in place after it started. The next attempt needs a new one to see a restored file.
  fprintf(stderr, "unmix: can't rebuild the solver from %s: %.*s\n", path, (int)problem.size,
          problem.data);
  _Exit(EXIT_FAILURE);
}

static StetOutcome solver_EndMembers_fit(EndMembers *self, F64Slice amounts,
                                         StetOutcome ok(FitOrNone result)) {
  const emfit_set *set = (const emfit_set *)self;
  Fit fit = {.proportions = {stet_allocate(set->members * sizeof(double)), set->members}};
  emfit_status status = emfit_fit(set, amounts.data, amounts.size, fit.proportions.data,
                                  &fit.residual, &fit.unexplained);
  if (status == EMFIT_NO_OVERLAP) return ok((FitOrNone){.is_some = false});
  if (status != EMFIT_OK) return stet_fail("%s", emfit_message(status));
  return ok((FitOrNone){.is_some = true, .value = fit});
}

static void solver_free_EndMembers(EndMembers *self) { emfit_free((emfit_set *)self); }
