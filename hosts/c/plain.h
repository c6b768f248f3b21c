// A slow, plain matcher that the built library is compared with. It works in ints, keeps every
// number that it finds, and calls nothing of the library's.
#ifndef PLAIN_H
#define PLAIN_H

#include <limits.h>
#include <math.h>
#include <stdbool.h>
#include <stdlib.h>
#include "depth.h"

// A number for each shift at each pixel.
typedef struct { int width, height, shift_count, *numbers; } Volume;

static int smaller(int a, int b) { return a < b ? a : b; }

static Volume new_volume(int width, int height, int shift_count) {
  Volume volume = {width, height, shift_count, calloc((size_t)width * height * shift_count, sizeof(int))};
  if (!volume.numbers) abort();
  return volume;
}

static int *numbers_at(Volume volume, int x, int y) {
  return volume.numbers + ((size_t)y * volume.width + x) * volume.shift_count;
}

// How many shifts give both the left pixel (x, y) and its match a whole neighborhood.
static int shifts_in_view(Volume volume, int x, int y) {
  if (x < 2 || x >= volume.width - 2 || y < 2 || y >= volume.height - 2) return 0;
  return smaller(volume.shift_count, x - 1);
}

static bool is_darker(depth_Image image, int x, int y, int dx, int dy) {
  return image.pixels.data[(y + dy) * image.stride + x + dx] < image.pixels.data[y * image.stride + x];
}

static int differences(const depth_Frame *frame, int x, int y, int shift) {
  int count = 0;
  for (int dy = -2; dy <= 2; dy++) {
    for (int dx = -2; dx <= 2; dx++) {
      count += is_darker(frame->left, x, y, dx, dy) != is_darker(frame->right, x - shift, y, dx, dy);
    }
  }
  return count;
}

// Follows the path that starts at (x, y) to its end, and adds its costs to the totals.
static void add_path(Volume costs, const depth_Settings *settings, int x, int y, int dx, int dy, Volume totals) {
  int before[costs.shift_count], now[costs.shift_count], before_count = 0, lowest = 0;
  for (int count; (count = shifts_in_view(costs, x, y)) > 0; x += dx, y += dy) {
    // A shift that has just come into view starts level with the best.
    while (before_count < count) before[before_count++] = lowest;
    for (int shift = 0; shift < count; shift++) {
      int cheapest = smaller(before[shift], lowest + (int)settings->jump_penalty);
      if (shift > 0) cheapest = smaller(cheapest, before[shift - 1] + (int)settings->step_penalty);
      if (shift + 1 < before_count) cheapest = smaller(cheapest, before[shift + 1] + (int)settings->step_penalty);
      now[shift] = numbers_at(costs, x, y)[shift] + cheapest - lowest;
      numbers_at(totals, x, y)[shift] += now[shift];
    }

    lowest = INT_MAX;
    before_count = count;
    for (int shift = 0; shift < count; shift++) {
      before[shift] = now[shift];
      lowest = smaller(lowest, now[shift]);
    }
  }
}

// The cheapest shift, and its lead over those more than a pixel away. The lead is 0 if there are
// none of those, or if another shift is as cheap.
typedef struct { int shift, lead; } Winner;

static Winner winner(const int *totals, int count) {
  int best = 0, rival = INT_MAX;
  for (int shift = 0; shift < count; shift++) {
    if (totals[shift] < totals[best]) best = shift;
  }
  for (int shift = 0; shift < count; shift++) {
    if (shift != best && totals[shift] == totals[best]) return (Winner){best, 0};
    if (abs(shift - best) > 1) rival = smaller(rival, totals[shift]);
  }
  return (Winner){best, rival == INT_MAX ? 0 : rival - totals[best]};
}

static Winner right_winner(Volume totals, int x, int y) {
  int by_shift[totals.shift_count], count = 0;
  for (; count < shifts_in_view(totals, x + count, y); count++) by_shift[count] = numbers_at(totals, x + count, y)[count];
  return winner(by_shift, count);
}

static int clamped(int n, int low, int high) { return n < low ? low : smaller(n, high); }

// A shift's cost over the 5 by 5 pixels around (x, y). One that has none counts as the nearest that has.
static int local_cost(Volume costs, int x, int y, int shift) {
  int sum = 0;
  for (int dy = -2; dy <= 2; dy++) {
    for (int dx = -2; dx <= 2; dx++) {
      sum += numbers_at(costs, clamped(x + dx, 2 + shift, costs.width - 3), clamped(y + dy, 2, costs.height - 3))[shift];
    }
  }
  return sum;
}

static bool is_one_shade(depth_Image image, int x, int y) {
  for (int dy = -2; dy <= 2; dy++) {
    for (int dx = -2; dx <= 2; dx++) {
      if (image.pixels.data[(y + dy) * image.stride + x + dx] != image.pixels.data[y * image.stride + x]) return false;
    }
  }
  return true;
}

// The lead of a shift's cheaper pair over the pairs that it isn't in.
static int pair_lead(Volume costs, int x, int y, int shift) {
  int own = INT_MAX, rival = INT_MAX;
  for (int lower = 0; lower + 1 < shifts_in_view(costs, x, y); lower++) {
    int cost = local_cost(costs, x, y, lower) + local_cost(costs, x, y, lower + 1);
    if (lower == shift || lower + 1 == shift) own = smaller(own, cost);
    else rival = smaller(rival, cost);
  }
  return rival - own;
}

// The support of a shift that has won, and so has an alternative.
static int support(depth_Image left, Volume costs, int x, int y, int shift) {
  if (is_one_shade(left, x, y)) return 0;
  int rival = INT_MAX;
  for (int other = 0; other < shifts_in_view(costs, x, y); other++) {
    if (abs(other - shift) > 1) rival = smaller(rival, local_cost(costs, x, y, other));
  }
  return smaller(rival - local_cost(costs, x, y, shift), pair_lead(costs, x, y, shift));
}

// The brightest less the darkest of the 15 left pixels of a row that are centered on (x, y).
static int contrast(const depth_Frame *frame, int x, int y) {
  int darkest = 255, brightest = 0;
  for (int u = x - 7; u <= x + 7; u++) {
    if (u < 0 || u >= frame->width) continue;
    int shade = frame->left.pixels.data[y * frame->left.stride + u];
    if (shade < darkest) darkest = shade;
    if (shade > brightest) brightest = shade;
  }
  return brightest - darkest;
}

static Volume pattern_costs(const depth_Frame *frame, const depth_Settings *settings) {
  int width = (int)frame->width, height = (int)frame->height;
  Volume costs = new_volume(width, height, smaller((int)settings->shift_count, width));
  for (int i = 0; i < width * height; i++) {
    int x = i % width, y = i / width;
    for (int shift = 0; shift < shifts_in_view(costs, x, y); shift++) numbers_at(costs, x, y)[shift] = differences(frame, x, y, shift);
  }
  return costs;
}

static void plain_match(const depth_Frame *frame, const depth_Settings *settings, uint16_t *shifts, uint16_t *confidences) {
  int width = (int)frame->width, height = (int)frame->height;
  Volume costs = pattern_costs(frame, settings), totals = new_volume(width, height, costs.shift_count);

  static const int directions[8][2] = {{1, 0}, {-1, 0}, {0, 1}, {0, -1}, {1, 1}, {-1, -1}, {1, -1}, {-1, 1}};
  for (int i = 0; i < width * height; i++) {
    for (int d = 0; d < 8; d++) {
      int x = i % width, y = i / width, dx = directions[d][0], dy = directions[d][1];
      if (shifts_in_view(costs, x - dx, y - dy) == 0) add_path(costs, settings, x, y, dx, dy, totals);
    }
  }

  for (int i = 0; i < width * height; i++) {
    int x = i % width, y = i / width;
    Winner left = winner(numbers_at(totals, x, y), shifts_in_view(totals, x, y));
    Winner right = right_winner(totals, x - left.shift, y);
    int confidence = smaller(left.lead, right.lead);
    bool is_reported = left.shift == right.shift && confidence >= settings->min_confidence
      && contrast(frame, x, y) >= settings->min_contrast
      && (settings->min_support == 0 || support(frame->left, costs, x, y, left.shift) >= settings->min_support);
    shifts[i] = is_reported ? left.shift : depth_unknown;
    confidences[i] = is_reported ? confidence : 0;
  }
  free(costs.numbers);
  free(totals.numbers);
}

// Counts the others of the 5 by 5 pixels around (x, y) whose shift is within 1 of its own.
static int neighbors(const uint16_t *shifts, int width, int x, int y) {
  int count = 0;
  for (int dy = -2; dy <= 2; dy++) {
    for (int dx = -2; dx <= 2; dx++) {
      int other = shifts[(y + dy) * width + x + dx];
      count += (dx || dy) && other != depth_unknown && abs(other - shifts[y * width + x]) <= 1;
    }
  }
  return count;
}

static int fine_shift(Volume costs, int x, int y, int shift) {
  if (shift - 1 < 0 || shift + 1 >= shifts_in_view(costs, x, y)) return 16 * shift;
  int below = local_cost(costs, x, y, shift - 1), above = local_cost(costs, x, y, shift + 1);
  double divisor = fmax(below, above) - local_cost(costs, x, y, shift);
  return 16 * shift + (divisor > 0 ? clamped((int)lround(8 * (below - above) / divisor), -8, 8) : 0);
}

static int millimeters(const depth_DistanceSettings *more, int fine) {
  long long sum = fine + more->shift_correction;
  if (sum <= 0) return 65535;
  lldiv_t exact = lldiv(16 * more->focal_length * more->baseline, 1000000 * sum);
  long long rounded = exact.quot + (exact.rem >= 500000 * sum);
  return rounded > more->max_distance ? 65535 : rounded < 1 ? 1 : (int)rounded;
}

// Writes the distances, given the shifts from plain_match.
static inline void plain_measure(const depth_Frame *frame, const depth_Settings *settings, const depth_DistanceSettings *more,
    const uint16_t *shifts, uint16_t *distances) {
  Volume costs = pattern_costs(frame, settings);
  for (int i = 0; i < costs.width * costs.height; i++) {
    int x = i % costs.width, y = i / costs.width;
    bool is_known = shifts[i] != depth_unknown && neighbors(shifts, costs.width, x, y) >= more->min_neighbors;
    distances[i] = is_known ? millimeters(more, fine_shift(costs, x, y, shifts[i])) : 0;
  }
  free(costs.numbers);
}

#endif
