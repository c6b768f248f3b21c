// Two simulated cameras, which stand in for a robot's real ones.
#ifndef CAMERAS_H
#define CAMERAS_H

#include <math.h>
#include <stdbool.h>
#include <stdint.h>

enum {
  FOCAL_LENGTH = 500000,  // In thousandths of a pixel.
  BASELINE = 120000,      // The micrometers between the cameras.
};

typedef enum { TEXTURED, BLANK, STRIPED, SPECKLED, GRAINED } Finish;

// A flat rectangle, placed as the left camera sees it. Its shift grows by `slope` with each row, as
// a floor's does.
typedef struct {
  int x, y, width, height;
  double shift, slope;
  Finish finish;
  double period;  // The pixels from one stripe to the next. A texture that has one repeats.
  double run;     // The columns in which a grain rises by one row.
  double tilt;    // The rows by which the right camera sees its texture too low.
} Surface;

typedef struct {
  int width, height;
  const Surface *surfaces;
  int surface_count;
  double noise;  // The most that a sensor adds to a pixel or takes from it.
} Scene;

typedef enum { LEFT, RIGHT } Camera;

// A number from 0 to 1 that looks random.
static inline double scatter(int x, int y, unsigned seed) {
  uint32_t n = (uint32_t)x * 374761393u + (uint32_t)y * 668265263u + seed * 2246822519u;
  n = (n ^ n >> 13) * 1274126177u;
  return ((n ^ n >> 16) & 0xffff) / 65535.0;
}

// A number from `low` to `high` for one of a test's cases.
static inline double drawn(int trial, int part, double low, double high) { return low + (high - low) * scatter(trial, part, 26); }

// Smooth blotches that are about `size` pixels across, from -0.5 to 0.5.
static inline double blotches(double x, double y, int size, unsigned seed) {
  int column = (int)floor(x / size), row = (int)floor(y / size);
  double across = x / size - column, down = y / size - row;
  seed = seed * 31 + (unsigned)size;
  double top = scatter(column, row, seed) * (1 - across) + scatter(column + 1, row, seed) * across;
  double bottom = scatter(column, row + 1, seed) * (1 - across) + scatter(column + 1, row + 1, seed) * across;
  return top * (1 - down) + bottom * down - 0.5;
}

static inline double shift_at(const Surface *surface, int y) {
  return surface->shift + surface->slope * (y - surface->y);
}

// Returns the nearest surface that a camera sees at (x, y), or NULL if it sees none.
static inline const Surface *surface_at(const Scene *scene, Camera camera, double x, int y) {
  const Surface *nearest = 0;
  for (int i = 0; i < scene->surface_count; i++) {
    const Surface *surface = &scene->surfaces[i];
    double across = x + (camera == RIGHT ? shift_at(surface, y) : 0) - surface->x;
    bool is_inside = across >= 0 && across < surface->width && y >= surface->y && y < surface->y + surface->height;
    if (is_inside && (!nearest || shift_at(surface, y) > shift_at(nearest, y))) nearest = surface;
  }
  return nearest;
}

static inline double brightness(const Scene *scene, Camera camera, int x, int y) {
  const Surface *surface = surface_at(scene, camera, x, y);
  if (!surface || surface->finish == BLANK) return 128;

  double across = x + (camera == RIGHT ? shift_at(surface, y) : 0) - surface->x;
  if (surface->finish == STRIPED) return 128 + 60 * sin(fmod(across, surface->period) * 2 * M_PI / surface->period);

  unsigned seed = (unsigned)(surface - scene->surfaces);
  if (surface->period > 0) across = fmod(across, surface->period);
  double down = y - (camera == RIGHT ? surface->tilt : 0);
  if (surface->finish == SPECKLED) return 128 + 140 * blotches(across, down, 1, seed);
  if (surface->finish == GRAINED) {
    down += across / surface->run;
    across = 0;
  }
  return 128 + 70 * (blotches(across, down, 2, seed) + blotches(across, down, 5, seed) + blotches(across, down, 13, seed));
}

// Fills width * height pixels. The right camera is a little darker, as real pairs are never alike.
static inline void capture(const Scene *scene, Camera camera, uint8_t *pixels) {
  for (int y = 0; y < scene->height; y++) {
    for (int x = 0; x < scene->width; x++) {
      double noise = scene->noise * (scatter(x, y, 1000 + camera) - scatter(x, y, 2000 + camera));
      *pixels++ = (uint8_t)lround(brightness(scene, camera, x, y) * (camera == RIGHT ? 0.9 : 1) + noise);
    }
  }
}

#endif
