// The glue between old_router.stet and the old C module.
// files: legacy
// cc: -pthread -Ilegacy legacy/load.c legacy/link.c legacy/records.c legacy/search.c legacy/support.c
#include <stdlib.h>
#include <string.h>
#include "roads.h"
#include "stet.h"

static struct road_map *map_of(OldRouter *self) { return (struct road_map *)self; }

// A name isn't copied, since the map that holds it outlives the call and never changes.
static Text name_text(const char *name) { return (Text){name, strlen(name)}; }

static Loader *old_router_Loader_begin(int64_t piece_count) { return (Loader *)roads_begin(piece_count); }

static void old_router_free_Loader(Loader *self) { roads_abandon((struct loader *)self); }

static void old_router_Loader_read_piece(Loader *self, int64_t index, Text text) {
  roads_read_piece((struct loader *)self, index, text.data, text.size);
}

static StetOutcome old_router_Loader_finish(Loader *self, int64_t threads, StetOutcome ok(OldRouter *result)) {
  struct load_error error;
  struct road_map *map = roads_finish((struct loader *)self, threads, &error);
  if (map) return ok((OldRouter *)map);
  return fail_with_BadLine((BadLine){.line_number = error.line, .problem = stet_string(error.message)});
}

static void old_router_free_OldRouter(OldRouter *self) { roads_free(map_of(self)); }

static JunctionList old_router_OldRouter_junctions(OldRouter *self) {
  const struct road_map *map = map_of(self);
  JunctionList list = {0};
  for (size_t i = 0; i < map->junction_count; i++) {
    const struct junction *junction = &map->junctions[i];
    stet_push(&list, (Junction){.number = junction->number, .name = name_text(junction->name)});
  }
  return list;
}

static RoadList old_router_OldRouter_roads(OldRouter *self) {
  const struct road_map *map = map_of(self);
  RoadList list = {0};
  for (size_t i = 0; i < map->road_count; i++) {
    const struct road *road = &map->roads[i];
    stet_push(&list, (Road){.number = road->number, .name = name_text(road->name),
                            .from = road->from, .to = road->to, .seconds = road->seconds,
                            .is_one_way = road->is_one_way, .is_closed = road->is_closed});
  }
  return list;
}

static TurnList old_router_OldRouter_banned_turns(OldRouter *self) {
  const struct road_map *map = map_of(self);
  TurnList list = {0};
  for (size_t i = 0; i < map->ban_count; i++) {
    const struct ban *ban = &map->bans[i];
    stet_push(&list, (Turn){.from_road = ban->from_road, .via = ban->via, .to_road = ban->to_road});
  }
  return list;
}

static OldAnswer old_router_OldRouter_search(OldRouter *self, uint32_t from, uint32_t to) {
  struct road_map *map = map_of(self);
  if (from >= map->junction_count || to >= map->junction_count) abort();  // The caller has a bug.

  size_t examined;
  int64_t seconds = roads_search(map, from, to, &examined);
  return (OldAnswer){.seconds = {.is_some = seconds != NO_ROUTE, .value = seconds}, .examined = examined};
}
