/* The old router: loads a road map from text, and searches it. It only needs the C library
 * and POSIX threads. */
#ifndef ROADS_H
#define ROADS_H

#include <stddef.h>
#include <stdint.h>

#include "support.h"

/* Junctions and roads both begin with their number, so one routine sorts or finds either kind. */
struct junction {
  int64_t number;
  const char *name;
  uint32_t piece, line; /* where it was read */
};

/* `from` and `to` are positions in the map's junctions. */
struct road {
  int64_t number;
  const char *name;
  uint32_t from, to, seconds;
  uint32_t line : 30, is_one_way : 1, is_closed : 1;
};

/* Once a map is loaded, these are positions in its arrays. */
struct ban {
  int64_t from_road, via, to_road;
  size_t line;
};

struct road_map {
  struct junction *junctions; /* in order of their numbers */
  struct road *roads;         /* in order of their numbers */
  struct ban *bans;           /* in the order of roads_compare_bans */
  size_t junction_count, road_count, ban_count, line_count;
  struct pool names;

  /* An arc is a road in one direction: twice the road's position, plus 1 if it's driven backward.
   * Those that leave junction j are arcs[first_arc[j]] up to arcs[first_arc[j + 1]]. They're only
   * listed when the first search needs them. */
  uint32_t *arcs, *first_arc;
  pthread_mutex_t arcs_lock;
};

struct load_error {
  size_t line;
  char message[160];
};

/* A file is loaded in pieces, which each hold whole lines. They may be read in any order, and on
 * several threads at once. All of these routines abort if memory runs out. */
struct loader *roads_begin(size_t piece_count);
void roads_read_piece(struct loader *loader, size_t index, const char *text, size_t size);

/* Frees the loader. Returns NULL, and fills in *error, if the file has a mistake. */
struct road_map *roads_finish(struct loader *loader, size_t threads, struct load_error *error);
void roads_abandon(struct loader *loader);
void roads_free(struct road_map *map);

#define NO_ROUTE (-1)
#define NO_ROAD (-1)

/* Returns the quickest travel time between the junctions at two positions, or NO_ROUTE. Sets
 * *examined to the number of different junctions that the search stood at. `from_road` is the
 * position of the road that the driver is arriving by, or NO_ROAD. */
int64_t roads_search(struct road_map *map, int64_t from_road, size_t from, size_t to, size_t *examined);

/* Returns the quickest time from `stop` on to `to`, for a driver who takes any of the quickest routes
 * to `stop` and then obeys the bans there, or NO_ROUTE. */
int64_t roads_search_onward(struct road_map *map, int64_t from_road, size_t from, size_t stop, size_t to);

int roads_compare_bans(const void *a, const void *b);

#endif
