/* Sorts and finds records that begin with an int64_t, their number, which isn't negative. A record's
 * size is a multiple of 8, and there are fewer than 2^32 of them. */
#ifndef RECORDS_H
#define RECORDS_H

#include <stddef.h>
#include <stdint.h>

/* Some records, with their lowest and highest numbers. */
struct run {
  void *items;
  size_t count;
  int64_t low, high;
};

struct run run_of(void *items, size_t count, size_t size);

/* Records in order. Their range of numbers is cut into about as many equal slots as there are
 * records, and starts[k] is the position of slot k's first, so a search seldom tries more than two. */
struct table {
  struct run all;
  size_t size;
  uint32_t *starts;
  int shift;
  size_t first_repeat; /* the first record with the same number as the one before it, or NOT_FOUND */
};

#define NOT_FOUND SIZE_MAX

/* Records with equal numbers keep their order. The caller frees `all.items` and `starts`. */
struct table table_of(const struct run *runs, size_t run_count, size_t size, size_t threads);

static inline int64_t number_at(const void *items, size_t size, size_t at) {
  return *(const int64_t *)((const char *)items + at * size);
}

/* Returns NULL if the number is outside the table's range. */
static inline const uint32_t *table_slot(const struct table *table, int64_t number) {
  if (number < table->all.low || number > table->all.high) return NULL;
  return table->starts + ((number - table->all.low) >> table->shift);
}

static inline size_t table_find(const struct table *table, int64_t number) {
  const uint32_t *slot = table_slot(table, number);
  size_t at, count;
  if (!slot || slot[0] == slot[1]) return NOT_FOUND;
  for (at = slot[0], count = slot[1] - at; count > 1; count -= count / 2)
    at += number_at(table->all.items, table->size, at + count / 2) <= number ? count / 2 : 0;
  return number_at(table->all.items, table->size, at) == number ? at : NOT_FOUND;
}

#endif
