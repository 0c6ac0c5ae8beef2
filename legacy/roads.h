/* The old router: loads a road map from text, and searches it. It only needs the C library. */
#ifndef ROADS_H
#define ROADS_H

#include <stddef.h>
#include <stdint.h>

/* Each record begins with its number and the line that gave it, so one routine sorts either kind. */
struct record {
  int64_t number;
  size_t line;
};

struct junction {
  struct record id;
  const char *name;
};

/* Once a map is loaded, `from`, `to` and a ban's members are positions in its arrays. */
struct road {
  struct record id;
  const char *name;
  int64_t from, to;
  uint32_t seconds;
  int is_one_way, is_closed;
};

struct ban {
  int64_t from_road, via, to_road;
  size_t line;
};

struct road_map {
  struct junction *junctions; /* in order of their numbers */
  struct road *roads;         /* in order of their numbers */
  struct ban *bans;           /* in the order of roads_compare_bans */
  size_t junction_count, road_count, ban_count;
  char *text;                 /* holds the names */

  /* An arc is a road in one direction: twice the road's position, plus 1 if it's driven backward.
   * Those that leave junction j are arcs[first_arc[j]] up to arcs[first_arc[j + 1]]. */
  uint32_t *arcs, *first_arc;
};

struct load_error {
  size_t line;
  char message[160];
};

/* Returns NULL, and fills in *error, if the text has a mistake. Aborts if memory runs out. */
struct road_map *roads_load(const char *text, size_t size, struct load_error *error);
void roads_free(struct road_map *map);

#define NO_ROUTE (-1)

/* Returns the quickest travel time between the junctions at two positions, or NO_ROUTE. Sets
 * *examined to the number of different junctions that the search stood at. */
int64_t roads_search(const struct road_map *map, size_t from, size_t to, size_t *examined);

/* Returns zeroed memory, or aborts. */
void *roads_allocate(size_t count, size_t size);
int roads_compare_bans(const void *a, const void *b);

#endif
