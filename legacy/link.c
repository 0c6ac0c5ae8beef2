/* Sorts what the pieces hold, and replaces numbers with positions. The mistake that's reported
 * doesn't depend on how the file was cut up. */
#include <inttypes.h>
#include <stdlib.h>
#include <string.h>

#include "loader.h"

/* How many roads ahead of its use the memory for a search is fetched. */
#define AHEAD 12

struct linker {
  struct loader *loader;
  struct table junctions, roads;
  size_t threads;
  struct load_error *error;
};

static void for_each_piece(struct linker *in, void (*job)(void *, size_t)) {
  in_parallel(in->threads, in->loader->piece_count, job, in);
}

static int report(struct linker *in, const struct piece *piece) {
  *in->error = piece->error;
  in->error->line += piece->lines_before;
  return 0;
}

static int count_lines(struct linker *in) {
  struct road_map *map = in->loader->map;
  for (size_t k = 0; k < in->loader->piece_count; k++) {
    struct piece *piece = &in->loader->pieces[k];
    piece->lines_before = map->line_count;
    map->line_count += piece->line_count;
    if (map->line_count > MAX_LINES)
      return roads_refuse(in->error, MAX_LINES + 1, "the file has too many lines");
    if (piece->error.line) return report(in, piece);
  }
  return 1;
}

static int sort_junctions(struct linker *in) {
  struct road_map *map = in->loader->map;
  const struct junction *repeat;
  in->junctions = table_of(in->loader->runs, in->loader->piece_count, sizeof(struct junction), in->threads);
  pool_empty(&in->loader->junction_memory);
  map->junctions = in->junctions.all.items;
  map->junction_count = in->junctions.all.count;

  if (in->junctions.first_repeat == NOT_FOUND) return 1;
  repeat = &map->junctions[in->junctions.first_repeat];
  return roads_refuse(in->error, in->loader->pieces[repeat->piece].lines_before + repeat->line,
                      "there's already a junction %" PRId64, repeat->number);
}

/* These two are macros because GCC drops a call to a function that only prefetches. */
#define FETCH_SLOT(table, number) __builtin_prefetch(table_slot((table), (number)))
#define FETCH_RECORD(table, number) do { \
    const uint32_t *slot = table_slot((table), (number)); \
    if (slot) __builtin_prefetch((char *)(table)->all.items + *slot * (table)->size); \
  } while (0)

/* Overwrites a piece's road lines with roads, which are smaller. */
static void find_road_ends(void *context, size_t k) {
  struct linker *in = context;
  const struct table junctions = in->junctions;
  struct piece *piece = &in->loader->pieces[k];
  struct road_line *lines = piece->roads;
  for (size_t i = 0; i < piece->road_count; i++) {
    struct road_line line = lines[i];
    size_t from = table_find(&junctions, line.from), to = table_find(&junctions, line.to);
    struct road road = {.number = line.number, .name = line.name, .from = from, .to = to,
                        .seconds = line.seconds, .line = piece->lines_before + line.line,
                        .is_one_way = line.is_one_way};
    if (i + 2 * AHEAD < piece->road_count) {
      FETCH_SLOT(&junctions, lines[i + 2 * AHEAD].from);
      FETCH_SLOT(&junctions, lines[i + 2 * AHEAD].to);
      FETCH_RECORD(&junctions, lines[i + AHEAD].from);
      FETCH_RECORD(&junctions, lines[i + AHEAD].to);
    }
    if ((from == NOT_FOUND || to == NOT_FOUND) && (!piece->error.line || line.number < piece->faulty_road)) {
      piece->faulty_road = line.number;
      roads_refuse(&piece->error, line.line, "there's no junction %" PRId64,
                   from == NOT_FOUND ? line.from : line.to);
    }
    memcpy((char *)lines + i * sizeof road, &road, sizeof road);
  }
  in->loader->runs[k] = run_of(lines, piece->road_count, sizeof(struct road));
}

/* A repeat is reported first, and then a missing end of the road with the lowest number. */
static int sort_roads(struct linker *in) {
  struct road_map *map = in->loader->map;
  const struct piece *faulty = NULL;
  for_each_piece(in, find_road_ends);
  in->roads = table_of(in->loader->runs, in->loader->piece_count, sizeof(struct road), in->threads);
  map->roads = in->roads.all.items;
  map->road_count = in->roads.all.count;

  if (in->roads.first_repeat != NOT_FOUND) {
    const struct road *repeat = &map->roads[in->roads.first_repeat];
    return roads_refuse(in->error, repeat->line, "there's already a road %" PRId64, repeat->number);
  }
  for (size_t k = 0; k < in->loader->piece_count; k++) {
    const struct piece *piece = &in->loader->pieces[k];
    if (piece->error.line && (!faulty || piece->faulty_road < faulty->faulty_road)) faulty = piece;
  }
  return faulty ? report(in, faulty) : 1;
}

/* Replaces a number with its record's position. */
static int look_up(struct piece *piece, size_t line, const char *kind, const struct table *table,
                   int64_t *number) {
  size_t at = table_find(table, *number);
  if (at == NOT_FOUND) return roads_refuse(&piece->error, line, "there's no %s %" PRId64, kind, *number);
  *number = at;
  return 1;
}

static int close_roads(struct linker *in) {
  for (size_t k = 0; k < in->loader->piece_count; k++) {
    struct piece *piece = &in->loader->pieces[k];
    for (size_t i = 0; i < piece->closure_count; i++) {
      struct closure *closure = &piece->closures[i];
      if (!look_up(piece, closure->line, "road", &in->roads, &closure->road)) return report(in, piece);
      in->loader->map->roads[closure->road].is_closed = 1;
    }
  }
  return 1;
}

/* A ban that could never apply is refused, since the turn that was meant would stay allowed. */
static int link_ban(const struct linker *in, struct piece *piece, struct ban *ban) {
  const struct road *before, *after;
  int64_t via = ban->via;
  if (!look_up(piece, ban->line, "road", &in->roads, &ban->from_road) ||
      !look_up(piece, ban->line, "junction", &in->junctions, &ban->via) ||
      !look_up(piece, ban->line, "road", &in->roads, &ban->to_road))
    return 0;

  before = &in->loader->map->roads[ban->from_road];
  after = &in->loader->map->roads[ban->to_road];
  if (before->to != ban->via && (before->is_one_way || before->from != ban->via))
    return roads_refuse(&piece->error, ban->line, "road %" PRId64 " doesn't lead into junction %" PRId64,
                        before->number, via);
  if (after->from != ban->via && (after->is_one_way || after->to != ban->via))
    return roads_refuse(&piece->error, ban->line, "road %" PRId64 " doesn't lead out of junction %" PRId64,
                        after->number, via);
  return 1;
}

static void link_piece_bans(void *context, size_t k) {
  const struct linker *in = context;
  struct piece *piece = &in->loader->pieces[k];
  for (size_t i = 0; i < piece->ban_count; i++)
    if (!link_ban(in, piece, &piece->bans[i])) return;
}

#define COMPARE(a, b) (((a) > (b)) - ((a) < (b)))

int roads_compare_bans(const void *a, const void *b) {
  const struct ban *x = a, *y = b;
  if (x->from_road != y->from_road) return COMPARE(x->from_road, y->from_road);
  if (x->via != y->via) return COMPARE(x->via, y->via);
  return COMPARE(x->to_road, y->to_road);
}

static int link_bans(struct linker *in) {
  struct road_map *map = in->loader->map;
  size_t count = 0;
  for_each_piece(in, link_piece_bans);
  for (size_t k = 0; k < in->loader->piece_count; k++) {
    if (in->loader->pieces[k].error.line) return report(in, &in->loader->pieces[k]);
    count += in->loader->pieces[k].ban_count;
  }

  map->bans = roads_allocate(count, sizeof *map->bans);
  for (size_t k = 0; k < in->loader->piece_count; k++)
    for (size_t i = 0; i < in->loader->pieces[k].ban_count; i++)
      map->bans[map->ban_count++] = in->loader->pieces[k].bans[i];
  qsort(map->bans, map->ban_count, sizeof *map->bans, roads_compare_bans);
  return 1;
}

struct road_map *roads_finish(struct loader *loader, size_t threads, struct load_error *error) {
  struct linker in = {.loader = loader, .threads = threads, .error = error};
  struct road_map *map = NULL;
  if (count_lines(&in) && sort_junctions(&in) && sort_roads(&in) && close_roads(&in) && link_bans(&in)) {
    map = loader->map;
    loader->map = NULL;
  }
  free(in.junctions.starts);
  free(in.roads.starts);
  roads_abandon(loader);
  return map;
}
