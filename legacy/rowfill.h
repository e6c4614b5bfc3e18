/* Grids a room and fills it with tatami, row by row. One square is the size of a half mat. */
#ifndef ROWFILL_H
#define ROWFILL_H

enum { RF_OUTSIDE, RF_FLOOR, RF_HEARTH, RF_ALCOVE };     /* What a square is. */
enum { RF_BARE, RF_FULL_LEFT, RF_FULL_RIGHT, RF_HALF };  /* What lies on it. */
enum { RF_OK, RF_TOO_LARGE, RF_STRAY_HEARTH };

/* A floor, a hearth or an alcove. x and y aren't negative, and the sides are positive. */
struct rf_part { int kind, x, y, width, depth; };

struct rf_grid {
  int width, depth;
  unsigned char *squares; /* Row by row. */
};

/* Makes the smallest grid that holds the parts. On RF_OK, the caller frees grid->squares. */
int rf_grid_room(const struct rf_part *parts, int count, struct rf_grid *grid);

/* Sets laid, which has an entry for each square, to what lies there. */
void rf_fill_rows(const struct rf_grid *grid, unsigned char *laid);

#endif
