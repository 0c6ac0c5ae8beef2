/* Memory and threads. Each routine aborts if memory runs out. */
#ifndef SUPPORT_H
#define SUPPORT_H

#include <pthread.h>
#include <stddef.h>

/* Returns zeroed memory. */
void *roads_allocate(size_t count, size_t size);

/* Returns memory that isn't zeroed, for an array that's about to be filled. */
void *roads_allocate_to_fill(size_t count, size_t size);

/* Hands out memory to any thread, and frees it all at once. */
struct pool {
  pthread_mutex_t lock;
  struct block *newest;
};

#define EMPTY_POOL ((struct pool){.lock = PTHREAD_MUTEX_INITIALIZER})

void *pool_copy(struct pool *pool, const void *items, size_t count, size_t size);
void pool_empty(struct pool *pool);

/* Calls job(context, k) for each k below `count`, on up to `threads` threads. */
void in_parallel(size_t threads, size_t count, void (*job)(void *, size_t), void *context);

#endif
