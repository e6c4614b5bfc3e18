#include "rowfill.h"

#include <limits.h>
#include <stdlib.h>

/* Returns 0 if the part is a hearth that isn't all on the floor. */
static int paint(struct rf_grid *grid, const struct rf_part *part, int left, int top) {
  int first_x = part->x - left, first_y = part->y - top;
  for (int y = first_y; y < first_y + part->depth; y++) {
    for (int x = first_x; x < first_x + part->width; x++) {
      unsigned char *square = &grid->squares[y * grid->width + x];
      if (part->kind == RF_HEARTH && *square != RF_FLOOR && *square != RF_HEARTH) return 0;
      *square = part->kind;
    }
  }
  return 1;
}

int rf_grid_room(const struct rf_part *parts, int count, struct rf_grid *grid) {
  static const int order[] = {RF_FLOOR, RF_ALCOVE, RF_HEARTH};
  long long left = INT_MAX, top = INT_MAX, right = 0, bottom = 0;

  for (const struct rf_part *part = parts; part < parts + count; part++) {
    if (part->x < left) left = part->x;
    if (part->y < top) top = part->y;
    if ((long long)part->x + part->width > right) right = (long long)part->x + part->width;
    if ((long long)part->y + part->depth > bottom) bottom = (long long)part->y + part->depth;
  }
  if (count == 0) left = top = 0;

  long long width = right - left, depth = bottom - top;
  if (depth > 0 && width > INT_MAX / depth) return RF_TOO_LARGE;
  grid->width = width;
  grid->depth = depth;
  grid->squares = calloc(width * depth + 1, 1);
  if (!grid->squares) return RF_TOO_LARGE;

  for (int pass = 0; pass < 3; pass++) {
    for (const struct rf_part *part = parts; part < parts + count; part++) {
      if (part->kind == order[pass] && !paint(grid, part, left, top)) {
        free(grid->squares);
        return RF_STRAY_HEARTH;
      }
    }
  }
  return RF_OK;
}

static int is_floor(const struct rf_grid *grid, int x, int y) {
  return x < grid->width && grid->squares[y * grid->width + x] == RF_FLOOR;
}

/* Whether a full mat at x would end against another, just where two mats meet in the row above. */
static int lines_up(const struct rf_grid *grid, const unsigned char *laid, int x, int y) {
  if (y == 0 || !is_floor(grid, x + 2, y)) return 0;
  const unsigned char *above = &laid[(y - 1) * grid->width + x];
  return above[1] != RF_BARE && above[1] != RF_FULL_LEFT && above[2] != RF_BARE;
}

/* A half mat goes wherever a full one doesn't fit or would line up. Nothing is ever taken up again,
   so if the half mat lines up as well, four corners meet there. */
void rf_fill_rows(const struct rf_grid *grid, unsigned char *laid) {
  for (int y = 0; y < grid->depth; y++) {
    unsigned char *row = &laid[y * grid->width];
    for (int x = 0; x < grid->width; x++) {
      if (!is_floor(grid, x, y)) {
        row[x] = RF_BARE;
      } else if (is_floor(grid, x + 1, y) && !lines_up(grid, laid, x, y)) {
        row[x++] = RF_FULL_LEFT;
        row[x] = RF_FULL_RIGHT;
      } else {
        row[x] = RF_HALF;
      }
    }
  }
}
