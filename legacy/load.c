/* Reads the roads file. Lines may come in any order, so numbers are looked up after the last one. */
#include <inttypes.h>
#include <stdarg.h>
#include <stdio.h>
#include <stdlib.h>
#include <string.h>

#include "roads.h"

/* Keeps every position, and every position of a road in one direction, within 32 bits. */
#define MAX_LINES 500000000

struct loader {
  struct road_map *map;
  struct record *closures;
  size_t closure_count;
  char *rest; /* what's left of the current line */
  size_t line;
  struct load_error *error;
};

void *roads_allocate(size_t count, size_t size) {
  void *memory = calloc(count ? count : 1, size);
  if (!memory) abort();
  return memory;
}

/* Makes room for one more item. An array's capacity is its count, rounded up to a power of two. */
static void *grow(void *items, size_t count, size_t size) {
  if (count == 0 || (count & (count - 1)) != 0) return items;
  items = realloc(items, 2 * count * size);
  if (!items) abort();
  return items;
}

#define APPEND(items, count, item) \
  ((items) = grow((items), (count), sizeof *(items)), (items)[(count)++] = (item))

/* Records a mistake on the current line. Like each routine below, it returns 0 for a failure. */
static int refuse(struct loader *in, const char *format, ...) {
  va_list arguments;
  va_start(arguments, format);
  vsnprintf(in->error->message, sizeof in->error->message, format, arguments);
  va_end(arguments);
  in->error->line = in->line;
  return 0;
}

static const char *next_word(struct loader *in) {
  char *word = in->rest, *end = word + strcspn(word, " \t");
  in->rest = end + strspn(end, " \t");
  *end = '\0';
  return word;
}

static int read_number(struct loader *in, const char *what, int64_t limit, int64_t *number) {
  const char *digit = next_word(in);
  *number = 0;
  do {
    if (*digit < '0' || *digit > '9') return refuse(in, "expected %s, as a whole number", what);
    if (*number > (limit - (*digit - '0')) / 10)
      return refuse(in, "%s can't be more than %" PRId64, what, limit);
    *number = *number * 10 + (*digit - '0');
  } while (*++digit);
  return 1;
}

static int read_junction_number(struct loader *in, int64_t *number) {
  return read_number(in, "a junction's number", INT64_MAX, number);
}

static int read_road_number(struct loader *in, int64_t *number) {
  return read_number(in, "a road's number", INT64_MAX, number);
}

static int read_end(struct loader *in) {
  return *in->rest ? refuse(in, "expected the end of the line") : 1;
}

static int read_junction(struct loader *in) {
  struct junction junction = {.id.line = in->line};
  if (!read_junction_number(in, &junction.id.number)) return 0;
  junction.name = in->rest;
  APPEND(in->map->junctions, in->map->junction_count, junction);
  return 1;
}

static int read_road(struct loader *in, int is_one_way) {
  struct road road = {.id.line = in->line, .is_one_way = is_one_way};
  int64_t seconds;
  if (!read_road_number(in, &road.id.number) || !read_junction_number(in, &road.from) ||
      !read_junction_number(in, &road.to) || !read_number(in, "the seconds", UINT32_MAX, &seconds))
    return 0;
  road.seconds = (uint32_t)seconds;
  road.name = in->rest;
  APPEND(in->map->roads, in->map->road_count, road);
  return 1;
}

static int read_ban(struct loader *in) {
  struct ban ban = {.line = in->line};
  if (!read_road_number(in, &ban.from_road) || !read_junction_number(in, &ban.via) ||
      !read_road_number(in, &ban.to_road) || !read_end(in))
    return 0;
  APPEND(in->map->bans, in->map->ban_count, ban);
  return 1;
}

static int read_closure(struct loader *in) {
  struct record closure = {.line = in->line};
  if (!read_road_number(in, &closure.number) || !read_end(in)) return 0;
  APPEND(in->closures, in->closure_count, closure);
  return 1;
}

static int read_line(struct loader *in, char *start, char *end) {
  const char *keyword;
  if (memchr(start, '\0', end - start)) return refuse(in, "the line has a zero byte");
  while (end > start && strchr(" \t\r", end[-1])) end--;
  /* Otherwise a name or a comment would swallow the lines after it, closures included. */
  if (memchr(start, '\r', end - start)) return refuse(in, "the line has a carriage return in it");
  *end = '\0';
  in->rest = start + strspn(start, " \t");

  keyword = next_word(in);
  if (*keyword == '\0' || *keyword == '#') return 1;
  if (!strcmp(keyword, "junction")) return read_junction(in);
  if (!strcmp(keyword, "road")) return read_road(in, 0);
  if (!strcmp(keyword, "oneway")) return read_road(in, 1);
  if (!strcmp(keyword, "noturn")) return read_ban(in);
  if (!strcmp(keyword, "closed")) return read_closure(in);
  return refuse(in, "expected junction, road, oneway, noturn or closed");
}

static int read_lines(struct loader *in, char *start, char *text_end) {
  while (start < text_end) {
    char *end = memchr(start, '\n', text_end - start);
    if (!end) end = text_end;
    if (++in->line > MAX_LINES) return refuse(in, "the file has too many lines");
    if (!read_line(in, start, end)) return 0;
    start = end + 1;
  }
  return 1;
}

#define COMPARE(a, b) (((a) > (b)) - ((a) < (b)))

static int compare_numbers(const void *a, const void *b) {
  return COMPARE(((const struct record *)a)->number, ((const struct record *)b)->number);
}

int roads_compare_bans(const void *a, const void *b) {
  const struct ban *x = a, *y = b;
  if (x->from_road != y->from_road) return COMPARE(x->from_road, y->from_road);
  if (x->via != y->via) return COMPARE(x->via, y->via);
  return COMPARE(x->to_road, y->to_road);
}

static int sort_records(struct loader *in, const char *kind, void *items, size_t count, size_t size) {
  qsort(items, count, size, compare_numbers);
  for (size_t i = 1; i < count; i++) {
    const struct record *a = (void *)((char *)items + (i - 1) * size);
    const struct record *b = (void *)((char *)items + i * size);
    if (a->number != b->number) continue;
    in->line = a->line > b->line ? a->line : b->line;
    return refuse(in, "there's already a %s %" PRId64, kind, a->number);
  }
  return 1;
}

/* Replaces a record's number with its position. */
static int look_up(struct loader *in, const char *kind, void *items, size_t count, size_t size,
                   int64_t *number) {
  struct record key = {.number = *number};
  char *found = bsearch(&key, items, count, size, compare_numbers);
  if (!found) return refuse(in, "there's no %s %" PRId64, kind, *number);
  *number = (found - (char *)items) / size;
  return 1;
}

#define JUNCTIONS(map) "junction", (map)->junctions, (map)->junction_count, sizeof(struct junction)
#define ROADS(map) "road", (map)->roads, (map)->road_count, sizeof(struct road)

/* A ban that could never apply is refused, since the turn that was meant would stay allowed. */
static int link_ban(struct loader *in, struct ban *ban) {
  struct road_map *map = in->map;
  const struct road *before, *after;
  int64_t via = ban->via;
  in->line = ban->line;
  if (!look_up(in, ROADS(map), &ban->from_road) || !look_up(in, JUNCTIONS(map), &ban->via) ||
      !look_up(in, ROADS(map), &ban->to_road))
    return 0;

  before = &map->roads[ban->from_road];
  after = &map->roads[ban->to_road];
  if (before->to != ban->via && (before->is_one_way || before->from != ban->via))
    return refuse(in, "road %" PRId64 " doesn't lead into junction %" PRId64, before->id.number, via);
  if (after->from != ban->via && (after->is_one_way || after->to != ban->via))
    return refuse(in, "road %" PRId64 " doesn't lead out of junction %" PRId64, after->id.number, via);
  return 1;
}

static int link_records(struct loader *in) {
  struct road_map *map = in->map;
  if (!sort_records(in, JUNCTIONS(map)) || !sort_records(in, ROADS(map))) return 0;

  for (size_t i = 0; i < map->road_count; i++) {
    struct road *road = &map->roads[i];
    in->line = road->id.line;
    if (!look_up(in, JUNCTIONS(map), &road->from) || !look_up(in, JUNCTIONS(map), &road->to)) return 0;
  }
  for (size_t i = 0; i < in->closure_count; i++) {
    int64_t road = in->closures[i].number;
    in->line = in->closures[i].line;
    if (!look_up(in, ROADS(map), &road)) return 0;
    map->roads[road].is_closed = 1;
  }
  for (size_t i = 0; i < map->ban_count; i++)
    if (!link_ban(in, &map->bans[i])) return 0;

  qsort(map->bans, map->ban_count, sizeof *map->bans, roads_compare_bans);
  return 1;
}

/* Groups the arcs by the junction that they leave. Closed roads are left for the search to skip. */
static void index_arcs(struct road_map *map) {
  uint32_t *first = map->first_arc = roads_allocate(map->junction_count + 1, sizeof *first);
  map->arcs = roads_allocate(2 * map->road_count, sizeof *map->arcs);

  for (size_t i = 0; i < map->road_count; i++) {
    first[map->roads[i].from]++;
    if (!map->roads[i].is_one_way) first[map->roads[i].to]++;
  }
  for (size_t j = 0; j < map->junction_count; j++) first[j + 1] += first[j];
  for (size_t i = 0; i < map->road_count; i++) {
    map->arcs[--first[map->roads[i].from]] = 2 * i;
    if (!map->roads[i].is_one_way) map->arcs[--first[map->roads[i].to]] = 2 * i + 1;
  }
}

struct road_map *roads_load(const char *text, size_t size, struct load_error *error) {
  struct road_map *map = roads_allocate(1, sizeof *map);
  struct loader in = {.map = map, .closures = roads_allocate(1, sizeof *in.closures), .error = error};
  size_t byte_order_mark = size >= 3 && !memcmp(text, "\xef\xbb\xbf", 3) ? 3 : 0;
  int is_loaded;

  map->junctions = roads_allocate(1, sizeof *map->junctions);
  map->roads = roads_allocate(1, sizeof *map->roads);
  map->bans = roads_allocate(1, sizeof *map->bans);
  map->text = memcpy(roads_allocate(size + 1, 1), text, size);

  is_loaded = read_lines(&in, map->text + byte_order_mark, map->text + size) && link_records(&in);
  free(in.closures);
  if (!is_loaded) {
    roads_free(map);
    return NULL;
  }
  index_arcs(map);
  return map;
}

void roads_free(struct road_map *map) {
  free(map->junctions);
  free(map->roads);
  free(map->bans);
  free(map->text);
  free(map->arcs);
  free(map->first_arc);
  free(map);
}
