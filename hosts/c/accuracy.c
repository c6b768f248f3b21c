// Tests how near the built library's distances are to the true ones, with the demo's cameras.
#include "cameras.h"
#include "depth.h"
#include "testing.h"

enum { WIDTH = 640, HEIGHT = 480, PIXELS = WIDTH * HEIGHT, SHIFT_COUNT = 64, FOCAL_LENGTH = 500000, BASELINE = 120000 };

static const Surface FLOOR = {.width = 800, .height = HEIGHT, .shift = 5, .slope = 0.1};
static const Surface STRIPES = {.width = 800, .height = HEIGHT, .shift = 30.6, .finish = STRIPED, .period = 9.4};

static Surface wall_at(double shift) { return (Surface){.width = 800, .height = HEIGHT, .shift = shift}; }

static double millimeters(double shift) { return (double)FOCAL_LENGTH * BASELINE / 1e6 / shift; }

typedef struct {
  int shifted, measured;  // How many pixels got a shift, and how many got a distance or far.
  int wrong;              // How many of the latter have a shift that's over a pixel from the true one.
  double percent;         // The share of the frame that's measured.
  double median, most;    // The errors in millimeters that half and 95% of the measured pixels are within.
} Survey;

static int by_size(const void *a, const void *b) {
  return (*(const double *)a > *(const double *)b) - (*(const double *)a < *(const double *)b);
}

static Survey survey_with(Scene scene, depth_Settings settings, depth_DistanceSettings more) {
  static uint8_t left[PIXELS], right[PIXELS], workspace[20000000];
  static uint16_t shifts[PIXELS], confidences[PIXELS], distances[PIXELS];
  static double errors[PIXELS];
  capture(&scene, LEFT, left);
  capture(&scene, RIGHT, right);
  depth_Frame frame = {WIDTH, HEIGHT, {{left, PIXELS}, WIDTH}, {{right, PIXELS}, WIDTH}};
  depth_NothingOrProblem result = depth_measure_frame(&frame, &settings, &more, (depth_MutableBytes){workspace, sizeof workspace},
    (depth_MutableU16Slice){shifts, PIXELS}, (depth_MutableU16Slice){confidences, PIXELS}, (depth_MutableU16Slice){distances, PIXELS});
  expect(result.kind == depth_NothingOrProblem_ok, "a valid frame is measured");

  Survey found = {0};
  for (int i = 0; i < PIXELS; i++) {
    found.shifted += shifts[i] != depth_unknown;
    if (distances[i] == depth_unknown_distance) continue;
    double truth = shift_at(surface_at(&scene, LEFT, i % WIDTH, i / WIDTH), i / WIDTH);
    found.wrong += fabs(shifts[i] - truth) > 1;
    errors[found.measured++] = fabs(distances[i] - millimeters(truth));
  }
  if (found.measured == 0) return found;

  qsort(errors, (size_t)found.measured, sizeof *errors, by_size);
  found.percent = 100.0 * found.measured / PIXELS;
  found.median = errors[found.measured / 2];
  found.most = errors[found.measured * 95 / 100];
  return found;
}

// Measures one surface with all the defaults.
static Survey survey(Surface surface, double noise) {
  depth_DistanceSettings more = depth_default_distance_settings(FOCAL_LENGTH, BASELINE);
  return survey_with((Scene){WIDTH, HEIGHT, &surface, 1, noise}, depth_default_settings(SHIFT_COUNT), more);
}

static void check_requirements(void) {
  Survey wall = survey(wall_at(7.3), 4), floor = survey(FLOOR, 4), stripes = survey(STRIPES, 4);
  expect(wall.percent > 96.5 && wall.median < 60 && wall.most <= 210, "a wall between two shifts is measured");
  expect(floor.percent > 88.5 && floor.most <= 75, "a floor is measured");
  expect(stripes.shifted == 126 && stripes.measured == 0, "the lone shifts on stripes get no distance");
}

int main(void) {
  check_requirements();
  return failures > 0;
}
