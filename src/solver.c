// Answers the port in solver.stet by calling the library in emfit/.
// files: emfit
// cc: -Iemfit emfit/common.c emfit/load.c -lm
#include <errno.h>
#include <string.h>
#include "emfit.h"
#include "stet.h"

static StetOutcome load_failure(emfit_status status, size_t line) {
  if (status == EMFIT_UNREADABLE) return stet_fail("%s", strerror(errno));
  if (line == 0) return stet_fail("%s", emfit_message(status));
  return stet_fail("line %zu: %s", line, emfit_message(status));
}

static StetOutcome solver_EndMembers_load(Text file, StetOutcome ok(EndMembers *result)) {
  emfit_set *set;
  size_t line;
  emfit_status status = emfit_load(file.data, &set, &line);
  return status == EMFIT_OK ? ok((EndMembers *)set) : load_failure(status, line);
}

static Catalog solver_EndMembers_catalog(EndMembers *self) {
  const emfit_set *set = (const emfit_set *)self;
  Catalog catalog = {.edges = {set->edges, set->bins + 1}};
  for (size_t i = 0; i < set->members; i++) {
    stet_push(&catalog.names, stet_bytes(set->names[i], strlen(set->names[i])));
  }
  return catalog;
}

static void solver_free_EndMembers(EndMembers *self) { emfit_free((emfit_set *)self); }
