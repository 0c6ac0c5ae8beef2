#define _DEFAULT_SOURCE
#include "support.h"

#include <stdatomic.h>
#include <stdint.h>
#include <stdlib.h>
#include <string.h>
#ifdef __linux__
#include <sys/mman.h>
#endif

#define HUGE_PAGE ((size_t)2 << 20)

void *roads_allocate(size_t count, size_t size) {
  void *memory = calloc(count ? count : 1, size);
  if (!memory) abort();
  return memory;
}

/* Faulting in small pages one at a time would take longer than the loader's own work. */
void *roads_allocate_to_fill(size_t count, size_t size) {
  size_t bytes = count * size;
  void *memory;
#ifdef MADV_HUGEPAGE
  if (bytes >= HUGE_PAGE) {
    if (posix_memalign(&memory, HUGE_PAGE, bytes)) abort();
    madvise(memory, bytes, MADV_HUGEPAGE);
    return memory;
  }
#endif
  memory = malloc(bytes ? bytes : 1);
  if (!memory) abort();
  return memory;
}

struct block {
  struct block *older;
  size_t size, used; /* both include this header */
};

/* Blocks double in size, so that a small file takes little memory. */
static void add_block(struct pool *pool, size_t room) {
  size_t size = pool->newest ? 2 * pool->newest->size : 65536;
  struct block *block;
  if (size > 4 * HUGE_PAGE) size = 4 * HUGE_PAGE;
  if (size < sizeof *block + room) size = sizeof *block + room;
  block = roads_allocate_to_fill(size, 1);
  *block = (struct block){.older = pool->newest, .size = size, .used = sizeof *block};
  pool->newest = block;
}

void *pool_copy(struct pool *pool, const void *items, size_t count, size_t size) {
  size_t room = (count * size + 7) / 8 * 8;
  char *copy;
  pthread_mutex_lock(&pool->lock);
  if (!pool->newest || pool->newest->size - pool->newest->used < room) add_block(pool, room);
  copy = (char *)pool->newest + pool->newest->used;
  pool->newest->used += room;
  pthread_mutex_unlock(&pool->lock);
  return count ? memcpy(copy, items, count * size) : copy;
}

void pool_empty(struct pool *pool) {
  while (pool->newest) {
    struct block *block = pool->newest;
    pool->newest = block->older;
    free(block);
  }
}

struct jobs {
  void (*job)(void *, size_t);
  void *context;
  size_t count;
  atomic_size_t next;
};

static void *take_jobs(void *argument) {
  struct jobs *jobs = argument;
  for (size_t k; (k = atomic_fetch_add(&jobs->next, 1)) < jobs->count;) jobs->job(jobs->context, k);
  return NULL;
}

/* If a thread can't be started, the others do its share. */
void in_parallel(size_t threads, size_t count, void (*job)(void *, size_t), void *context) {
  struct jobs jobs = {.job = job, .context = context, .count = count};
  pthread_t *helpers = roads_allocate(threads, sizeof *helpers);
  size_t started = 0;
  while (started + 1 < threads && started + 1 < count &&
         pthread_create(&helpers[started], NULL, take_jobs, &jobs) == 0)
    started++;
  take_jobs(&jobs);
  while (started > 0) pthread_join(helpers[--started], NULL);
  free(helpers);
}
