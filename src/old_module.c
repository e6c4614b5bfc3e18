// Converts between the types of old_module.stet and those of the old module.
// An overflow stops the program, as it does in Stet, so that the tests notice one.
// files: legacy
// cc: -Ilegacy legacy/rowfill.c
// cc: -fsanitize=signed-integer-overflow -fsanitize-undefined-trap-on-error
#include <limits.h>
#include <stdlib.h>
#include "rowfill.h"
#include "stet.h"

static const Square square_of_kind[] = {
  [RF_OUTSIDE] = Square_outside, [RF_FLOOR] = Square_floor,
  [RF_HEARTH] = Square_hearth, [RF_ALCOVE] = Square_alcove,
};
static const unsigned char kind_of_square[] = {
  [Square_outside] = RF_OUTSIDE, [Square_floor] = RF_FLOOR,
  [Square_hearth] = RF_HEARTH, [Square_alcove] = RF_ALCOVE,
};

// Returns the place after the last part that it wrote. A Rectangle's numbers all fit in an int.
static struct rf_part *add_parts(struct rf_part *next, int kind, RectangleList rectangles) {
  for (size_t i = 0; i < rectangles.size; i++) {
    Rectangle each = rectangles.data[i];
    *next++ = (struct rf_part){kind, each.x, each.y, each.width, each.depth};
  }
  return next;
}

static StetOutcome old_module_grid(RectangleList floors, RectangleList alcoves,
                                   RectangleList hearths, StetOutcome ok(Grid result)) {
  size_t count = floors.size + alcoves.size + hearths.size;
  if (count > INT_MAX) return fail_with_GridError(GridError_too_large);
  struct rf_part *parts = stet_allocate(count * sizeof *parts);
  struct rf_part *next = add_parts(parts, RF_FLOOR, floors);
  next = add_parts(next, RF_ALCOVE, alcoves);
  add_parts(next, RF_HEARTH, hearths);

  struct rf_grid grid;
  switch (rf_grid_room(parts, count, &grid)) {
    case RF_TOO_LARGE: return fail_with_GridError(GridError_too_large);
    case RF_STRAY_HEARTH: return fail_with_GridError(GridError_stray_hearth);
  }

  size_t area = grid.width * grid.depth;
  Square *squares = stet_allocate(area * sizeof *squares);
  for (size_t i = 0; i < area; i++) squares[i] = square_of_kind[grid.squares[i]];
  free(grid.squares);
  return ok((Grid){.width = grid.width, .depth = grid.depth, .squares = {squares, area}});
}

static MatList old_module_fill_rows(Grid grid) {
  size_t area = grid.squares.size;
  if (area > INT_MAX) abort();  // The old module never makes such a grid.
  struct rf_grid room = {grid.width, grid.depth, stet_allocate(area)};
  for (size_t i = 0; i < area; i++) room.squares[i] = kind_of_square[grid.squares.data[i]];

  unsigned char *laid = stet_allocate(area);
  rf_fill_rows(&room, laid);

  MatList mats = {0};
  for (size_t i = 0; i < area; i++) {
    if (laid[i] != RF_FULL_LEFT && laid[i] != RF_HALF) continue;
    Shape shape = laid[i] == RF_HALF ? Shape_half : Shape_across;
    stet_push(&mats, (Mat){.x = i % grid.width, .y = i / grid.width, .shape = shape});
  }
  return mats;
}
