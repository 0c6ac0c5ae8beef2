/* Reads the lines of the roads file. They may come in any order, so link.c looks up their numbers
 * after the last one. */
#include <inttypes.h>
#include <stdarg.h>
#include <stdio.h>
#include <stdlib.h>
#include <string.h>

#include "loader.h"

#define ALWAYS_INLINE inline __attribute__((always_inline))

/* Reads one piece. Its arrays grow as they fill, and are copied to the loader's pools at the end. */
struct reader {
  struct piece piece;
  const char *rest, *end; /* what's left of the current line */
  const char *piece_end;
  char *names;            /* has room for the whole piece */
  size_t names_size;
};

/* Makes room for one more item. An array's capacity is its count, rounded up to a power of two. */
static void *grow(void *items, size_t count, size_t size) {
  if ((count & (count - 1)) != 0) return items;
  items = realloc(items, (count ? 2 * count : 1) * size);
  if (!items) abort();
  return items;
}

#define APPEND(items, count, item) \
  ((items) = grow((items), (count), sizeof *(items)), (items)[(count)++] = (item))

int roads_refuse(struct load_error *error, size_t line, const char *format, ...) {
  va_list arguments;
  va_start(arguments, format);
  vsnprintf(error->message, sizeof error->message, format, arguments);
  va_end(arguments);
  error->line = line;
  return 0;
}

#define REFUSE(in, ...) roads_refuse(&(in)->piece.error, (in)->piece.line_count, __VA_ARGS__)

static int is_blank(char c) { return c == ' ' || c == '\t'; }
static int is_digit(char c) { return c >= '0' && c <= '9'; }

/* Goes on to the next word, if the current one ends at `at`. */
static inline int end_word(struct reader *in, const char *at) {
  if (at < in->end && !is_blank(*at)) return 0;
  while (at < in->end && is_blank(*at)) at++;
  in->rest = at;
  return 1;
}

static inline int read_keyword(struct reader *in, const char *keyword) {
  size_t size = strlen(keyword);
  return (size_t)(in->end - in->rest) >= size && !memcmp(in->rest, keyword, size) &&
         end_word(in, in->rest + size);
}

/* Reads the digits that the next eight bytes begin with, all at once, and returns how many. */
static inline int read_eight_bytes(const char *at, int64_t *number) {
  static const int64_t powers[] = {1, 10, 100, 1000, 10000, 100000, 1000000, 10000000, 100000000};
  uint64_t bytes, others;
  int count;
  memcpy(&bytes, at, 8);
#if __BYTE_ORDER__ == __ORDER_BIG_ENDIAN__
  bytes = __builtin_bswap64(bytes);
#endif
  bytes ^= 0x3030303030303030;
  others = (bytes | (bytes + 0x0606060606060606)) & 0xf0f0f0f0f0f0f0f0;
  count = others ? __builtin_ctzll(others) / 8 : 8;
  if (count == 0) return 0;
  bytes <<= 64 - 8 * count;
  bytes = (bytes * 10 + (bytes >> 8)) & 0x00ff00ff00ff00ff;
  bytes = (bytes * 100 + (bytes >> 16)) & 0x0000ffff0000ffff;
  *number = *number * powers[count] + (uint32_t)(bytes * 10000 + (bytes >> 32));
  return count;
}

/* Reads a number a digit at a time, or says what's wrong with it. */
static int read_any_number(struct reader *in, const char *what, int64_t limit, int64_t *number) {
  const char *at = in->rest;
  for (*number = 0; at < in->end && is_digit(*at); at++) {
    if (*number > (limit - (*at - '0')) / 10)
      return REFUSE(in, "%s can't be more than %" PRId64, what, limit);
    *number = *number * 10 + (*at - '0');
  }
  if (at == in->rest || !end_word(in, at)) return REFUSE(in, "expected %s, as a whole number", what);
  return 1;
}

/* Most numbers are short, and have one space after them. No digit follows the end of a line. */
static ALWAYS_INLINE int read_number(struct reader *in, const char *what, int64_t limit, int64_t *result) {
  const char *at = in->rest;
  if (in->piece_end - at >= 18) {
    int64_t number = 0;
    int count = read_eight_bytes(at, &number);
    if (count == 8) count += read_eight_bytes(at + 8, &number);
    at += count;
    if (count > 0 && number <= limit && (at == in->end || (at[0] == ' ' && at[1] > ' ' && at < in->end))) {
      in->rest = at + (at < in->end);
      *result = number;
      return 1;
    }
  }
  return read_any_number(in, what, limit, result);
}

static ALWAYS_INLINE int read_junction_number(struct reader *in, int64_t *number) {
  return read_number(in, "a junction's number", INT64_MAX, number);
}

static ALWAYS_INLINE int read_road_number(struct reader *in, int64_t *number) {
  return read_number(in, "a road's number", INT64_MAX, number);
}

static int read_end(struct reader *in) {
  return in->rest < in->end ? REFUSE(in, "expected the end of the line") : 1;
}

/* Every empty name is the zero byte at the start of `names`. */
static const char *read_name(struct reader *in) {
  size_t size = in->end - in->rest;
  char *name = in->names + in->names_size;
  if (size == 0) return in->names;
  memcpy(name, in->rest, size);
  name[size] = '\0';
  in->names_size += size + 1;
  return name;
}

static int read_junction(struct reader *in) {
  struct junction junction = {.line = in->piece.line_count};
  if (!read_junction_number(in, &junction.number)) return 0;
  junction.name = read_name(in);
  APPEND(in->piece.junctions, in->piece.junction_count, junction);
  return 1;
}

static int read_road(struct reader *in, int is_one_way) {
  struct road_line road = {.line = in->piece.line_count, .is_one_way = is_one_way};
  int64_t seconds = 0;
  if (!read_road_number(in, &road.number) || !read_junction_number(in, &road.from) ||
      !read_junction_number(in, &road.to) || !read_number(in, "the seconds", UINT32_MAX, &seconds))
    return 0;
  road.seconds = (uint32_t)seconds;
  road.name = read_name(in);
  APPEND(in->piece.roads, in->piece.road_count, road);
  return 1;
}

static int read_ban(struct reader *in) {
  struct ban ban = {.line = in->piece.line_count};
  if (!read_road_number(in, &ban.from_road) || !read_junction_number(in, &ban.via) ||
      !read_road_number(in, &ban.to_road) || !read_end(in))
    return 0;
  APPEND(in->piece.bans, in->piece.ban_count, ban);
  return 1;
}

static int read_closure(struct reader *in) {
  struct closure closure = {.line = in->piece.line_count};
  if (!read_road_number(in, &closure.road) || !read_end(in)) return 0;
  APPEND(in->piece.closures, in->piece.closure_count, closure);
  return 1;
}

static int read_line(struct reader *in, const char *start, const char *end, int may_have_return) {
  while (end > start && (is_blank(end[-1]) || end[-1] == '\r')) end--;
  /* Otherwise a name or a comment would swallow the lines after it, closures included. */
  if (may_have_return && start < end && memchr(start, '\r', end - start))
    return REFUSE(in, "the line has a carriage return in it");
  while (start < end && is_blank(*start)) start++;
  in->rest = start;
  in->end = end;

  if (start == end || *start == '#') return 1;
  if (read_keyword(in, "road")) return read_road(in, 0);
  if (read_keyword(in, "junction")) return read_junction(in);
  if (read_keyword(in, "oneway")) return read_road(in, 1);
  if (read_keyword(in, "noturn")) return read_ban(in);
  if (read_keyword(in, "closed")) return read_closure(in);
  return REFUSE(in, "expected junction, road, oneway, noturn or closed");
}

/* Stops at the first mistake, or once there are too many lines, which link.c refuses. */
static int read_lines(struct reader *in, const char *start, size_t size) {
  const char *zero = memchr(start, '\0', size);
  int has_return = memchr(start, '\r', size) != NULL;
  in->piece_end = start + size;
  for (size_t at = 0; at < size && ++in->piece.line_count <= MAX_LINES;) {
    const char *end = memchr(start + at, '\n', size - at);
    if (!end) end = start + size;
    if (zero && zero < end) return REFUSE(in, "the line has a zero byte");
    if (!read_line(in, start + at, end, has_return)) return 0;
    at = end - start + 1;
  }
  return 1;
}

static void *move_to_pool(struct pool *pool, void *items, size_t count, size_t size) {
  void *copy = pool_copy(pool, items, count, size);
  free(items);
  return copy;
}

#define MOVE_TO_POOL(pool, items, count) ((items) = move_to_pool((pool), (items), (count), sizeof *(items)))

void roads_read_piece(struct loader *loader, size_t index, const char *text, size_t size) {
  struct reader in = {.names = roads_allocate_to_fill(size + 1, 1), .names_size = 1};
  struct piece *piece = &in.piece;
  size_t byte_order_mark = index == 0 && size >= 3 && !memcmp(text, "\xef\xbb\xbf", 3) ? 3 : 0;
  const char *names;
  if (index >= loader->piece_count) abort();

  in.names[0] = '\0';
  if (size > 0) read_lines(&in, text + byte_order_mark, size - byte_order_mark);

  names = pool_copy(&loader->map->names, in.names, in.names_size, 1);
  for (size_t i = 0; i < piece->junction_count; i++) {
    piece->junctions[i].name = names + (piece->junctions[i].name - in.names);
    piece->junctions[i].piece = index;
  }
  for (size_t i = 0; i < piece->road_count; i++)
    piece->roads[i].name = names + (piece->roads[i].name - in.names);
  free(in.names);

  MOVE_TO_POOL(&loader->junction_memory, piece->junctions, piece->junction_count);
  loader->runs[index] = run_of(piece->junctions, piece->junction_count, sizeof(struct junction));
  MOVE_TO_POOL(&loader->road_memory, piece->roads, piece->road_count);
  MOVE_TO_POOL(&loader->other_memory, piece->closures, piece->closure_count);
  MOVE_TO_POOL(&loader->other_memory, piece->bans, piece->ban_count);
  loader->pieces[index] = *piece;
}

struct loader *roads_begin(size_t piece_count) {
  struct loader *loader = roads_allocate(1, sizeof *loader);
  loader->map = roads_allocate(1, sizeof *loader->map);
  *loader->map = (struct road_map){.names = EMPTY_POOL, .arcs_lock = PTHREAD_MUTEX_INITIALIZER};
  loader->pieces = roads_allocate(piece_count, sizeof *loader->pieces);
  loader->runs = roads_allocate(piece_count, sizeof *loader->runs);
  loader->piece_count = piece_count;
  loader->junction_memory = loader->road_memory = loader->other_memory = EMPTY_POOL;
  return loader;
}

void roads_abandon(struct loader *loader) {
  if (loader->map) roads_free(loader->map);
  pool_empty(&loader->junction_memory);
  pool_empty(&loader->road_memory);
  pool_empty(&loader->other_memory);
  free(loader->pieces);
  free(loader->runs);
  free(loader);
}

void roads_free(struct road_map *map) {
  free(map->junctions);
  free(map->roads);
  free(map->bans);
  pool_empty(&map->names);
  free(map->arcs);
  free(map->first_arc);
  free(map);
}
