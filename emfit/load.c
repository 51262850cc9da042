/* Reads an end-member file. emfit.h describes the format. */
#define _POSIX_C_SOURCE 200809L /* For getline, strdup and strtok_r. */

#include <errno.h>
#include <math.h>
#include <stdio.h>
#include <stdlib.h>
#include <string.h>

#include "emfit.h"

static const char blanks[] = " \t\r\n";
static const char byte_order_mark[] = "\xEF\xBB\xBF";

typedef struct {
  double *values;
  size_t count;
} number_list;

/* Parses the words that are left on a line. The caller frees numbers->values, even on failure. */
static emfit_status parse_numbers(char **rest, number_list *numbers) {
  size_t room = 0;
  char *word, *end;

  while ((word = strtok_r(NULL, blanks, rest)) != NULL) {
    double value = strtod(word, &end);
    int is_decimal = word[strspn(word, "0123456789+-.eE")] == '\0'; /* strtod also takes hex. */
    if (*end != '\0' || !is_decimal || !isfinite(value)) return EMFIT_BAD_NUMBER;

    if (numbers->count == room) {
      double *grown;
      room = 2 * room + 16;
      grown = realloc(numbers->values, room * sizeof *grown);
      if (!grown) return EMFIT_NO_MEMORY;
      numbers->values = grown;
    }
    numbers->values[numbers->count++] = value;
  }
  return EMFIT_OK;
}

/* Takes over the values if it succeeds. */
static emfit_status set_edges(emfit_set *set, number_list edges) {
  size_t rises = 0, falls = 0, i;

  if (edges.count < 2) return EMFIT_BAD_EDGES;
  for (i = 1; i < edges.count; i++) {
    rises += edges.values[i] > edges.values[i - 1];
    falls += edges.values[i] < edges.values[i - 1];
  }
  if (rises != edges.count - 1 && falls != edges.count - 1) return EMFIT_BAD_EDGES;

  set->edges = edges.values;
  set->bins = edges.count - 1;
  return EMFIT_OK;
}

/* Takes over the values if it succeeds. */
static emfit_status add_member(emfit_set *set, const char *name, number_list curve) {
  emfit_status status;
  char **names;
  double **curves;
  size_t i;

  if (strcmp(name, "edges") == 0) return EMFIT_REPEATED_NAME;
  for (i = 0; i < set->members; i++) {
    if (strcmp(name, set->names[i]) == 0) return EMFIT_REPEATED_NAME;
  }
  if (curve.count != set->bins) return EMFIT_WRONG_COUNT;
  status = emfit_normalize(curve.values, curve.count);
  if (status != EMFIT_OK) return status;

  names = realloc(set->names, (set->members + 1) * sizeof *names);
  if (!names) return EMFIT_NO_MEMORY;
  set->names = names;

  curves = realloc(set->curves, (set->members + 1) * sizeof *curves);
  if (!curves) return EMFIT_NO_MEMORY;
  set->curves = curves;

  names[set->members] = strdup(name);
  if (!names[set->members]) return EMFIT_NO_MEMORY;
  curves[set->members++] = curve.values;
  return EMFIT_OK;
}

static emfit_status parse_line(emfit_set *set, char *text) {
  number_list numbers = {NULL, 0};
  emfit_status status;
  char *name, *rest;

  text[strcspn(text, "#")] = '\0';
  name = strtok_r(text, blanks, &rest);
  if (!name) return EMFIT_OK;
  if (!set->edges && strcmp(name, "edges") != 0) return EMFIT_NO_EDGES;

  status = parse_numbers(&rest, &numbers);
  if (status == EMFIT_OK) {
    status = set->edges ? add_member(set, name, numbers) : set_edges(set, numbers);
  }
  if (status != EMFIT_OK) free(numbers.values);
  return status;
}

static emfit_status parse_file(emfit_set *set, FILE *file, size_t *line) {
  emfit_status status = EMFIT_OK;
  char *text = NULL;
  size_t room = 0;
  ssize_t size;

  while (status == EMFIT_OK && (size = getline(&text, &room, file)) >= 0) {
    size_t start = *line == 0 && strncmp(text, byte_order_mark, 3) == 0 ? 3 : 0;
    ++*line;
    status = strlen(text) == (size_t)size ? parse_line(set, text + start) : EMFIT_NOT_TEXT;
  }
  free(text);
  if (status != EMFIT_OK) return status;

  *line = 0;
  if (!feof(file)) return EMFIT_UNREADABLE;
  if (!set->edges) return EMFIT_NO_EDGES;
  return set->members > 0 ? EMFIT_OK : EMFIT_NO_MEMBERS;
}

emfit_status emfit_load(const char *path, emfit_set **set, size_t *line) {
  emfit_status status;
  int cause;
  FILE *file;

  *set = NULL;
  *line = 0;
  file = fopen(path, "r");
  if (!file) return EMFIT_UNREADABLE;

  *set = calloc(1, sizeof **set);
  status = *set ? parse_file(*set, file, line) : EMFIT_NO_MEMORY;
  cause = errno;
  fclose(file);
  if (status != EMFIT_OK) {
    emfit_free(*set);
    *set = NULL;
  }
  errno = cause;
  return status;
}

/* This is 64-bit FNV-1a. */
static uint64_t hash_bytes(uint64_t hash, const void *data, size_t size) {
  const unsigned char *bytes = data;
  size_t i;

  for (i = 0; i < size; i++) hash = (hash ^ bytes[i]) * UINT64_C(0x100000001b3);
  return hash;
}

uint64_t emfit_fingerprint(const emfit_set *set) {
  uint64_t hash = UINT64_C(0xcbf29ce484222325);
  size_t i;

  hash = hash_bytes(hash, &set->bins, sizeof set->bins);
  hash = hash_bytes(hash, set->edges, (set->bins + 1) * sizeof *set->edges);
  for (i = 0; i < set->members; i++) {
    hash = hash_bytes(hash, set->names[i], strlen(set->names[i]) + 1);
    hash = hash_bytes(hash, set->curves[i], set->bins * sizeof *set->curves[i]);
  }
  return hash;
}

void emfit_free(emfit_set *set) {
  size_t i;

  if (!set) return;
  for (i = 0; i < set->members; i++) {
    free(set->names[i]);
    free(set->curves[i]);
  }
  free(set->names);
  free(set->curves);
  free(set->edges);
  free(set);
}
