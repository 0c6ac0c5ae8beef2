/* Dijkstra's search, outward in all directions. It visits arcs and not junctions, because a banned
 * turn can make the quickest route pass through one junction twice. */
#include <stdlib.h>

#include "roads.h"

struct arrival {
  int64_t seconds; /* the time at the far end of the arc */
  uint32_t arc;
};

struct search {
  const struct road_map *map;
  struct arrival *heap;
  size_t heap_size;
  char *is_arc_queued;
};

static void push(struct search *search, struct arrival item) {
  size_t at = search->heap_size++;
  for (; at > 0 && search->heap[(at - 1) / 2].seconds > item.seconds; at = (at - 1) / 2)
    search->heap[at] = search->heap[(at - 1) / 2];
  search->heap[at] = item;
}

static struct arrival pop(struct search *search) {
  struct arrival *heap = search->heap, first = heap[0], last = heap[--search->heap_size];
  size_t at = 0, child;
  for (; (child = 2 * at + 1) < search->heap_size; at = child) {
    if (child + 1 < search->heap_size && heap[child + 1].seconds < heap[child].seconds) child++;
    if (last.seconds <= heap[child].seconds) break;
    heap[at] = heap[child];
  }
  heap[at] = last;
  return first;
}

/* Queues the arcs that may be driven from a junction. `from_road` is NO_ROAD for a standing start.
 * Arrivals are handled in order of time, so the first one that may enter an arc is its best. */
static void leave(struct search *search, int64_t from_road, size_t junction, int64_t seconds) {
  const struct road_map *map = search->map;
  for (uint32_t i = map->first_arc[junction]; i < map->first_arc[junction + 1]; i++) {
    uint32_t arc = map->arcs[i];
    const struct road *road = &map->roads[arc / 2];
    struct ban turn = {.from_road = from_road, .via = junction, .to_road = arc / 2};
    if (search->is_arc_queued[arc] || road->is_closed) continue;
    if (bsearch(&turn, map->bans, map->ban_count, sizeof turn, roads_compare_bans)) continue;
    search->is_arc_queued[arc] = 1;
    push(search, (struct arrival){seconds + road->seconds, arc});
  }
}

/* Groups the arcs by the junction that they leave. Closed roads are left for the search to skip. */
static void index_arcs(struct road_map *map) {
  uint32_t *first = map->first_arc = roads_allocate(map->junction_count + 1, sizeof *first);
  map->arcs = roads_allocate(2 * map->road_count, sizeof *map->arcs);

  for (size_t i = 0; i < map->road_count; i++) {
    first[map->roads[i].from]++;
    if (!map->roads[i].is_one_way) first[map->roads[i].to]++;
  }
  for (size_t j = 0; j < map->junction_count; j++) first[j + 1] += first[j];
  for (size_t i = 0; i < map->road_count; i++) {
    map->arcs[--first[map->roads[i].from]] = 2 * i;
    if (!map->roads[i].is_one_way) map->arcs[--first[map->roads[i].to]] = 2 * i + 1;
  }
}

static struct search begin(struct road_map *map) {
  pthread_mutex_lock(&map->arcs_lock);
  if (!map->arcs) index_arcs(map);
  pthread_mutex_unlock(&map->arcs_lock);

  return (struct search){.map = map,
                         .heap = roads_allocate(2 * map->road_count, sizeof(struct arrival)),
                         .is_arc_queued = roads_allocate(2 * map->road_count, 1)};
}

static void end(struct search *search) {
  free(search->heap);
  free(search->is_arc_queued);
}

/* Moves to the next arrival, and returns its time, or NO_ROUTE if there are no more. */
static int64_t advance(struct search *search, int64_t *from_road, size_t *junction) {
  if (search->heap_size == 0) return NO_ROUTE;
  struct arrival next = pop(search);
  const struct road *road = &search->map->roads[next.arc / 2];
  *from_road = next.arc / 2;
  *junction = next.arc % 2 ? road->from : road->to;
  return next.seconds;
}

int64_t roads_search(struct road_map *map, int64_t from_road, size_t from, size_t to, size_t *examined) {
  struct search search = begin(map);
  char *is_examined = roads_allocate(map->junction_count, 1);
  int64_t seconds = 0;
  size_t junction = from;
  *examined = 0;

  do {
    *examined += !is_examined[junction];
    is_examined[junction] = 1;
    if (junction == to) break;

    leave(&search, from_road, junction, seconds);
    seconds = advance(&search, &from_road, &junction);
  } while (seconds != NO_ROUTE);

  end(&search);
  free(is_examined);
  return seconds;
}

int64_t roads_search_onward(struct road_map *map, int64_t from_road, size_t from, size_t stop, size_t to) {
  struct search there = begin(map), onward = begin(map);
  int64_t seconds = 0, soonest = NO_ROUTE;
  size_t junction = from;

  /* Each arrival at the stop that ties with the first is a start for the second search. */
  do {
    if (junction == stop) {
      soonest = seconds;
      leave(&onward, from_road, stop, 0);
    } else {
      leave(&there, from_road, junction, seconds);
    }
    seconds = advance(&there, &from_road, &junction);
  } while (seconds != NO_ROUTE && (soonest == NO_ROUTE || seconds == soonest));

  if (soonest != NO_ROUTE && stop == to) {
    seconds = 0;
  } else {
    while ((seconds = advance(&onward, &from_road, &junction)) != NO_ROUTE && junction != to)
      leave(&onward, from_road, junction, seconds);
  }

  end(&there);
  end(&onward);
  return seconds;
}
