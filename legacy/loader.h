/* What load.c has read from a file's lines, for link.c to make into a map. */
#ifndef LOADER_H
#define LOADER_H

#include "records.h"
#include "roads.h"

/* Keeps every position, and every position of a road in one direction, within 32 bits. */
#define MAX_LINES 500000000

/* A road whose ends are still numbers. */
struct road_line {
  int64_t number, from, to;
  const char *name;
  uint32_t seconds, line : 30, is_one_way : 1;
};

struct closure {
  int64_t road;
  size_t line;
};

/* Its lines are counted from 1, until link.c adds those of the pieces before it. */
struct piece {
  struct junction *junctions;
  struct road_line *roads;
  struct closure *closures;
  struct ban *bans;
  size_t junction_count, road_count, closure_count, ban_count, line_count, lines_before;
  struct load_error error; /* the line is 0 if there's no mistake */
  int64_t faulty_road;     /* the number of the road whose missing end is that mistake */
};

struct loader {
  struct road_map *map;
  struct piece *pieces;
  struct run *runs; /* each piece's junctions, and later its roads, to be sorted */
  size_t piece_count;
  struct pool junction_memory, road_memory, other_memory;
};

/* Records a mistake. Like each routine that calls it, it returns 0 for a failure. */
int roads_refuse(struct load_error *error, size_t line, const char *format, ...);

#endif
