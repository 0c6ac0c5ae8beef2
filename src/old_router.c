// The glue between old_router.stet and the old C module.
// files: legacy
// cc: -pthread -Ilegacy legacy/load.c legacy/link.c legacy/records.c legacy/search.c legacy/support.c
#include <stdlib.h>
#include <string.h>
#include "roads.h"
#include "stet.h"

static struct road_map *map_of(OldRouter *self) { return (struct road_map *)self; }

// A name isn't copied, since the map that holds it outlives the call and never changes.
static Text name_text(const char *name) { return (Text){name, strlen(name)}; }

static Loader *old_router_Loader_begin(int64_t piece_count) { return (Loader *)roads_begin(piece_count); }

static void old_router_free_Loader(Loader *self) { roads_abandon((struct loader *)self); }

static void old_router_Loader_read_piece(Loader *self, int64_t index, Text text) {
  roads_read_piece((struct loader *)self, index, text.data, text.size);
}

static StetOutcome old_router_Loader_finish(Loader *self, int64_t threads, StetOutcome ok(OldRouter *result)) {
  struct load_error error;
  struct road_map *map = roads_finish((struct loader *)self, threads, &error);
  if (map) return ok((OldRouter *)map);
  return fail_with_BadLine((BadLine){.line_number = error.line, .problem = stet_string(error.message)});
}

static void old_router_free_OldRouter(OldRouter *self) { roads_free(map_of(self)); }

static JunctionList old_router_OldRouter_junctions(OldRouter *self) {
  const struct road_map *map = map_of(self);
  JunctionList list = {0};
  for (size_t i = 0; i < map->junction_count; i++) {
    const struct junction *junction = &map->junctions[i];
    stet_push(&list, (Junction){.number = junction->number, .name = name_text(junction->name)});
  }
  return list;
}

static RoadList old_router_OldRouter_roads(OldRouter *self) {
  const struct road_map *map = map_of(self);
  RoadList list = {0};
  for (size_t i = 0; i < map->road_count; i++) {
    const struct road *road = &map->roads[i];
    stet_push(&list, (Road){.number = road->number, .name = name_text(road->name),
                            .from = road->from, .to = road->to, .seconds = road->seconds,
                            .is_one_way = road->is_one_way, .is_closed = road->is_closed});
  }
  return list;
}

static TurnList old_router_OldRouter_banned_turns(OldRouter *self) {
  const struct road_map *map = map_of(self);
  TurnList list = {0};
  for (size_t i = 0; i < map->ban_count; i++) {
    const struct ban *ban = &map->bans[i];
    stet_push(&list, (Turn){.from_road = ban->from_road, .via = ban->via, .to_road = ban->to_road});
  }
  return list;
}

static IntList old_router_OldRouter_closed_roads(OldRouter *self) {
  const struct road_map *map = map_of(self);
  IntList list = {0};
  for (size_t i = 0; i < map->road_count; i++)
    if (map->roads[i].is_closed) stet_push(&list, map->roads[i].number);
  return list;
}

static Counts old_router_OldRouter_counts(OldRouter *self) {
  const struct road_map *map = map_of(self);
  return (Counts){.junctions = map->junction_count, .roads = map->road_count, .lines = map->line_count};
}

// Junctions and roads both begin with a number and a name.
static Labels labels_of(const void *records, size_t count, size_t size, size_t start, size_t end) {
  if (start > end || end > count) abort();  // The caller has a bug.

  struct { int64_t number; const char *name; } *heads = stet_allocate((end - start) * sizeof *heads);
  uint32_t *words = stet_allocate((3 * (end - start) + 1) * sizeof *words);
  size_t length = 0;
  count = end - start;
  for (size_t i = 0; i < count; i++) memcpy(&heads[i], (const char *)records + (start + i) * size, sizeof *heads);
  for (size_t i = 0; i < count; i++) {
    if (i + 32 < count) __builtin_prefetch(heads[i + 32].name);
    words[3 * i + 1] = heads[i].number;
    words[3 * i + 2] = heads[i].number >> 32;
    words[3 * i + 3] = length += strlen(heads[i].name);
  }
  if (length > UINT32_MAX) abort();  // So has a caller that asks for this many names at once.

  char *names = stet_allocate(length);
  for (size_t i = 0; i < count; i++) memcpy(names + words[3 * i], heads[i].name, words[3 * i + 3] - words[3 * i]);
  return (Labels){.words = {words, 3 * count + 1}, .names = {names, length}};
}

static Labels old_router_OldRouter_junction_labels(OldRouter *self, uint32_t start, uint32_t end) {
  const struct road_map *map = map_of(self);
  return labels_of(map->junctions, map->junction_count, sizeof *map->junctions, start, end);
}

static Labels old_router_OldRouter_road_labels(OldRouter *self, uint32_t start, uint32_t end) {
  const struct road_map *map = map_of(self);
  return labels_of(map->roads, map->road_count, sizeof *map->roads, start, end);
}

static U32List old_router_OldRouter_road_courses(OldRouter *self, uint32_t start, uint32_t end) {
  const struct road_map *map = map_of(self);
  if (start > end || end > map->road_count) abort();  // The caller has a bug.

  U32List list = {stet_allocate((size_t)(end - start) * 4 * sizeof(uint32_t)), 0};
  for (size_t i = start; i < end; i++, list.size += 4) {
    const struct road *road = &map->roads[i];
    uint32_t course[4] = {road->from, road->to, road->seconds, road->is_one_way};
    memcpy(list.data + list.size, course, sizeof course);
  }
  return list;
}

static int64_t arrival_road(Trip trip) { return trip.arrived_by.is_some ? (int64_t)trip.arrived_by.value : NO_ROAD; }

static OldAnswer old_router_OldRouter_search(OldRouter *self, Trip trip) {
  struct road_map *map = map_of(self);
  if (trip.from >= map->junction_count || trip.to >= map->junction_count) abort();  // The caller has a bug.

  size_t examined;
  int64_t seconds = roads_search(map, arrival_road(trip), trip.from, trip.to, &examined);
  return (OldAnswer){.seconds = {.is_some = seconds != NO_ROUTE, .value = seconds}, .examined = examined};
}

static IntOrNone old_router_OldRouter_search_onward(OldRouter *self, Trip trip, uint32_t to) {
  struct road_map *map = map_of(self);
  size_t count = map->junction_count;
  if (trip.from >= count || trip.to >= count || to >= count) abort();  // The caller has a bug.

  int64_t seconds = roads_search_onward(map, arrival_road(trip), trip.from, trip.to, to);
  return (IntOrNone){.is_some = seconds != NO_ROUTE, .value = seconds};
}
