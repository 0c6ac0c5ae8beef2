/* A radix sort. The records are dealt into buckets that fit in a processor's cache, and then each
 * bucket is sorted by itself. */
#include "records.h"

#include <stdlib.h>
#include <string.h>

#include "support.h"

#define MOST_BUCKETS 1024
#define MOST_DEALERS 16
#define FEW 16 /* an insertion sort is quicker for this many */

static void copy_record(void *to, const void *from, size_t size) {
  for (size_t at = 0; at < size; at += 8) memcpy((char *)to + at, (const char *)from + at, 8);
}

static void widen(struct run *run, int64_t low, int64_t high) {
  if (low < run->low) run->low = low;
  if (high > run->high) run->high = high;
}

struct run run_of(void *items, size_t count, size_t size) {
  struct run run = {items, count, INT64_MAX, 0};
  for (size_t i = 0; i < count; i++) widen(&run, number_at(items, size, i), number_at(items, size, i));
  return run;
}

/* The least shift that cuts a run's range into at most `parts`, which is at least 1. */
static int shift_for(struct run run, size_t parts) {
  int shift = 0;
  while ((uint64_t)(run.high - run.low) >> shift >= parts) shift++;
  return shift;
}

static void insertion_sort(char *items, size_t count, size_t size, char *spare) {
  for (size_t i = 1, at; i < count; i++) {
    int64_t number = number_at(items, size, i);
    if (number_at(items, size, i - 1) <= number) continue;
    copy_record(spare, items + i * size, size);
    for (at = i; at > 0 && number_at(items, size, at - 1) > number; at--)
      copy_record(items + at * size, items + (at - 1) * size, size);
    copy_record(items + at * size, spare, size);
  }
}

/* Sorts all but groups of a few neighbors. `spare` has room for all of the records. */
static void nearly_sort(char *items, size_t count, size_t size, char *spare) {
  struct run run = run_of(items, count, size);
  size_t parts = 2 * count;
  uint32_t *ends;
  int shift;
  if (count <= FEW || run.low == run.high) return;

  shift = shift_for(run, parts);
  ends = roads_allocate(parts + 1, sizeof *ends);
  for (size_t i = 0; i < count; i++) ends[((number_at(items, size, i) - run.low) >> shift) + 1]++;
  for (size_t k = 0; k < parts; k++) ends[k + 1] += ends[k];
  memcpy(spare, items, count * size);
  for (size_t i = 0; i < count; i++)
    copy_record(items + ends[(number_at(spare, size, i) - run.low) >> shift]++ * size, spare + i * size, size);
  for (size_t k = 0, start = 0; k < parts; start = ends[k++])
    if (ends[k] - start > FEW) nearly_sort(items + start * size, ends[k] - start, size, spare);
  free(ends);
}

struct sorting {
  struct table table;
  const struct run *runs;
  size_t run_count, dealer_count, bucket_count, slot_count;
  int bucket_shift;
  uint32_t (*next)[MOST_BUCKETS]; /* where each dealer puts its next record in each bucket */
  uint32_t bucket_starts[MOST_BUCKETS + 1];
  size_t repeats[MOST_BUCKETS];
};

/* Each dealer takes some runs that follow each other. It only counts until there's room to deal. */
static void deal(void *context, size_t dealer) {
  const struct sorting *sorting = context;
  const struct table table = sorting->table;
  uint32_t *next = sorting->next[dealer];
  int shift = sorting->bucket_shift;
  size_t end = (dealer + 1) * sorting->run_count / sorting->dealer_count;
  for (size_t k = dealer * sorting->run_count / sorting->dealer_count; k < end; k++) {
    const struct run run = sorting->runs[k];
    for (size_t i = 0; i < run.count; i++) {
      size_t at = next[(number_at(run.items, table.size, i) - table.all.low) >> shift]++;
      char *to = table.all.items;
      if (!to) continue;
      __builtin_prefetch(to + at * table.size + 64, 1);
      copy_record(to + at * table.size, (char *)run.items + i * table.size, table.size);
    }
  }
}

/* Sorts a bucket, looks for a repeat in it, and fills in its slots. */
static void finish_bucket(void *context, size_t bucket) {
  struct sorting *sorting = context;
  const struct table table = sorting->table;
  size_t start = sorting->bucket_starts[bucket], end = sorting->bucket_starts[bucket + 1];
  size_t slots = (size_t)1 << (sorting->bucket_shift - table.shift);
  size_t first_slot = bucket * slots, end_slot = first_slot + slots, at = start;
  char *items = (char *)table.all.items + start * table.size;
  char *spare = roads_allocate_to_fill(end - start, table.size);
  nearly_sort(items, end - start, table.size, spare);
  insertion_sort(items, end - start, table.size, spare);
  free(spare);

  sorting->repeats[bucket] = NOT_FOUND;
  for (size_t i = end; i-- > start;) {
    int64_t number = number_at(table.all.items, table.size, i);
    table.starts[(number - table.all.low) >> table.shift]++;
    if (i > start && number_at(table.all.items, table.size, i - 1) == number) sorting->repeats[bucket] = i;
  }
  for (size_t slot = first_slot; slot < end_slot && slot < sorting->slot_count; slot++) {
    uint32_t count = table.starts[slot];
    table.starts[slot] = at;
    at += count;
  }
}

struct table table_of(const struct run *runs, size_t run_count, size_t size, size_t threads) {
  struct sorting sorting = {.runs = runs, .run_count = run_count};
  struct table *table = &sorting.table;
  size_t count, at = 0;
  *table = (struct table){.all = run_of(NULL, 0, size), .size = size, .first_repeat = NOT_FOUND};
  for (size_t k = 0; k < run_count; k++) {
    table->all.count += runs[k].count;
    widen(&table->all, runs[k].low, runs[k].high);
  }
  if ((count = table->all.count) == 0) return *table;

  table->shift = shift_for(table->all, 2 * count);
  sorting.slot_count = ((table->all.high - table->all.low) >> table->shift) + 1;
  sorting.bucket_count = count / 1024 < MOST_BUCKETS ? count / 1024 + 1 : MOST_BUCKETS;
  sorting.bucket_shift = shift_for(table->all, sorting.bucket_count);
  sorting.dealer_count = run_count < MOST_DEALERS ? run_count : MOST_DEALERS;
  sorting.next = roads_allocate(sorting.dealer_count, sizeof *sorting.next);
  in_parallel(threads, sorting.dealer_count, deal, &sorting);

  for (size_t bucket = 0; bucket < sorting.bucket_count; bucket++) {
    for (size_t dealer = 0; dealer < sorting.dealer_count; dealer++) {
      uint32_t share = sorting.next[dealer][bucket];
      sorting.next[dealer][bucket] = at;
      at += share;
    }
    sorting.bucket_starts[bucket + 1] = at;
  }
  table->all.items = roads_allocate_to_fill(count, size);
  in_parallel(threads, sorting.dealer_count, deal, &sorting);
  free(sorting.next);

  table->starts = roads_allocate_to_fill(sorting.slot_count + 1, sizeof *table->starts);
  memset(table->starts, 0, sorting.slot_count * sizeof *table->starts);
  table->starts[sorting.slot_count] = count;
  in_parallel(threads, sorting.bucket_count, finish_bucket, &sorting);
  for (size_t bucket = 0; bucket < sorting.bucket_count && table->first_repeat == NOT_FOUND; bucket++)
    table->first_repeat = sorting.repeats[bucket];
  return *table;
}
