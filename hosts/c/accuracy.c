// Tests how near the built library's distances are to the true ones, with the demo's cameras.
#include "cameras.h"
#include "depth.h"
#include "testing.h"

enum { WIDTH = 640, HEIGHT = 480, PIXELS = WIDTH * HEIGHT, SHIFT_COUNT = 64 };

static const Surface FLOOR = {.width = 800, .height = HEIGHT, .shift = 5, .slope = 0.1};
static const Surface STRIPES = {.width = 800, .height = HEIGHT, .shift = 30.6, .finish = STRIPED, .period = 9.4};

static Surface wall_at(double shift) { return (Surface){.width = 800, .height = HEIGHT, .shift = shift}; }

static double millimeters(double shift) { return (double)FOCAL_LENGTH * BASELINE / 1e6 / shift; }

typedef struct {
  int shifted, measured;  // How many pixels got a shift, and how many got a distance or far.
  int wrong;              // How many of the latter have a shift that's over a pixel from the true one.
  double percent;         // The share of the frame that's measured.
  double median, most;    // The errors in millimeters that half and 95% of the measured pixels are within.
  double reading;         // The median of their distances.
  double shift;           // The median of their shifts.
} Survey;

static int by_size(const void *a, const void *b) {
  return (*(const double *)a > *(const double *)b) - (*(const double *)a < *(const double *)b);
}

// The cameras see `drift` pixels more shift than there truly is, and the scene's shifts include it.
static Survey survey_with(Scene scene, double drift, depth_Settings settings, depth_DistanceSettings more) {
  static uint8_t left[PIXELS], right[PIXELS], workspace[40000000];
  static uint16_t shifts[PIXELS], confidences[PIXELS], distances[PIXELS];
  static double errors[PIXELS], readings[PIXELS], whole_shifts[PIXELS];
  capture(&scene, LEFT, left);
  capture(&scene, RIGHT, right);
  depth_Frame frame = {WIDTH, HEIGHT, {{left, PIXELS}, WIDTH}, {{right, PIXELS}, WIDTH}};
  depth_NothingOrProblem result = depth_measure_frame(&frame, &settings, &more, (depth_MutableBytes){workspace, sizeof workspace},
    (depth_MutableU16Slice){shifts, PIXELS}, (depth_MutableU16Slice){confidences, PIXELS}, (depth_MutableU16Slice){distances, PIXELS});
  expect(result.kind == depth_NothingOrProblem_ok, "a valid frame is measured");

  Survey found = {0};
  for (int i = 0; i < PIXELS; i++) {
    found.shifted += shifts[i] != depth_unknown;
    if (distances[i] == depth_unknown_distance) continue;
    double truth = shift_at(surface_at(&scene, LEFT, i % WIDTH, i / WIDTH), i / WIDTH);
    found.wrong += fabs(shifts[i] - truth) > 1;
    readings[found.measured] = distances[i];
    whole_shifts[found.measured] = shifts[i];
    errors[found.measured++] = fabs(distances[i] - millimeters(truth - drift));
  }
  if (found.measured == 0) return found;

  qsort(errors, (size_t)found.measured, sizeof *errors, by_size);
  qsort(readings, (size_t)found.measured, sizeof *readings, by_size);
  qsort(whole_shifts, (size_t)found.measured, sizeof *whole_shifts, by_size);
  found.percent = 100.0 * found.measured / PIXELS;
  found.median = errors[found.measured / 2];
  found.most = errors[found.measured * 95 / 100];
  found.reading = readings[found.measured / 2];
  found.shift = whole_shifts[found.measured / 2];
  return found;
}

// Measures one surface with all the defaults.
static Survey survey(Surface surface, double noise) {
  depth_DistanceSettings more = depth_default_distance_settings(FOCAL_LENGTH, BASELINE);
  return survey_with((Scene){WIDTH, HEIGHT, &surface, 1, noise}, 0, depth_default_settings(SHIFT_COUNT), more);
}

// Measures a wall that's truly at `shift`, with cameras that have drifted.
static Survey survey_drifted(double shift, double drift, int correction) {
  Surface wall = wall_at(shift + drift);
  depth_DistanceSettings more = depth_default_distance_settings(FOCAL_LENGTH, BASELINE);
  more.shift_correction = correction;
  return survey_with((Scene){WIDTH, HEIGHT, &wall, 1, 4}, drift, depth_default_settings(SHIFT_COUNT), more);
}

static void check_requirements(void) {
  Survey stripes = survey(STRIPES, 4);
  expect(stripes.shifted == 3 && stripes.measured == 0, "the lone shifts on stripes get no distance");
}

// This is README.md's table of what min_neighbors removes.
static void check_neighbors(void) {
  const int minimums[] = {0, 3, 6, 12, 18};
  Surface too_near = wall_at(90);
  Surface crate[] = {wall_at(4), {.x = 200, .y = 150, .width = 240, .height = 150, .shift = 40, .finish = STRIPED, .period = 12}};

  // The good pixels are in thousandths of the frame, and the wrong ones are counted.
  struct { Scene scene; enum { GOOD, WRONG } kind; int left[5]; } table[] = {
    {{WIDTH, HEIGHT, &STRIPES, 1, 4}, WRONG, {3, 0, 0, 0, 0}},
    {{WIDTH, HEIGHT, &too_near, 1, 4}, WRONG, {219, 35, 8, 0, 0}},
    {{WIDTH, HEIGHT, crate, 2, 4}, WRONG, {368, 368, 368, 324, 30}},
    {{WIDTH, HEIGHT, &FLOOR, 1, 4}, GOOD, {889, 888, 888, 885, 876}},
    {{WIDTH, HEIGHT, &FLOOR, 1, 16}, GOOD, {596, 595, 592, 547, 351}},
    {{WIDTH, HEIGHT, &FLOOR, 1, 32}, GOOD, {109, 100, 82, 32, 5}},
  };
  for (size_t i = 0; i < sizeof table / sizeof *table; i++) {
    for (int m = 0; m < 5; m++) {
      depth_DistanceSettings more = depth_default_distance_settings(FOCAL_LENGTH, BASELINE);
      more.min_neighbors = minimums[m];
      Survey found = survey_with(table[i].scene, 0, depth_default_settings(SHIFT_COUNT), more);
      long left = table[i].kind == WRONG ? found.wrong : lround(1000.0 * (found.measured - found.wrong) / PIXELS);
      expect(left == table[i].left[m], "min_neighbors removes what README.md says");
    }
  }
}

static void check_corrections(void) {
  expect(survey_drifted(7.3, 1, 0).reading == 7273, "cameras that see too much shift read a wall as nearer");
  expect(survey_drifted(7.3, -0.5, 0).reading == 8807, "cameras that see too little read it as farther");
  Survey too_much = survey_drifted(7.3, 1, -16), too_little = survey_drifted(7.3, -0.5, 8);
  expect(too_much.percent > 96.5 && too_much.median < 60 && too_much.most <= 210, "a negative correction undoes too much shift");
  expect(too_little.percent > 96.5 && too_little.median < 60 && too_little.most <= 160, "a positive one undoes too little");
}

typedef struct { int focal_length, baseline, shift_count; } Rig;
static const Rig DEMO = {FOCAL_LENGTH, BASELINE, SHIFT_COUNT};

typedef struct { bool is_trusted; long correction; } Calibration;

static double scale_of(Rig rig) { return 16.0 * rig.focal_length * rig.baseline / 1e6; }

// Follows README.md's steps for finding a correction, at a wall that's truly `distance` millimeters away,
// even if that's too near.
static Calibration calibrate_anywhere(Rig rig, double distance, double drift) {
  double scale = scale_of(rig);
  Surface wall = wall_at(scale / 16 / distance + drift);
  Survey found = survey_with((Scene){WIDTH, HEIGHT, &wall, 1, 4}, drift, depth_default_settings(rig.shift_count),
    depth_default_distance_settings(rig.focal_length, rig.baseline));
  bool is_near_an_end = found.shift < 2 || found.shift > rig.shift_count - 3;
  if (found.percent < 50 || is_near_an_end || found.reading == depth_far_distance) return (Calibration){0};
  return (Calibration){true, lround(scale * (1 / distance - 1 / found.reading))};
}

static Calibration calibrate(Rig rig, double distance, double drift) {
  double nearest = fmax(scale_of(rig) / (8 * rig.shift_count), 2 * sqrt(scale_of(rig)));
  return distance < nearest ? (Calibration){0} : calibrate_anywhere(rig, distance, drift);
}

static bool is_at_most_one_off(Calibration found, double drift) { return labs(found.correction - lround(-16 * drift)) <= 1; }

static void check_calibration(void) {
  const double drifts[] = {2.5, 4, 6};
  for (int i = 0; i < 3; i++) {
    expect(!calibrate(DEMO, 1000, drifts[i]).is_trusted, "a wall at 1 m is turned down");
    expect(!calibrate_anywhere(DEMO, 1000, drifts[i]).is_trusted, "its reading alone shows that it can't be trusted");
  }

  // These steps land on every sixteenth of a pixel.
  for (double drift = -6; drift <= 6; drift += 3.0 / 16) {
    Calibration found = calibrate(DEMO, 2000, drift);
    expect(found.is_trusted && is_at_most_one_off(found, drift), "a wall at 2 m gives the correction");
  }
}

// Whatever the cameras, the shifts, the wall and the drift, the steps give the right correction or none.
static void check_any_calibration(void) {
  enum { TRIALS = 100 };
  int trusted = 0, wrong = 0;
  for (int i = 0; i < TRIALS; i++) {
    Rig rig = {(int)drawn(i, 0, 200000, 1000000), (int)drawn(i, 1, 20000, 200000), 8 << i % 5};
    double shift = drawn(i, 2, 0.03, i % 2 ? 1.2 : 0.5) * rig.shift_count, drift = drawn(i, 3, -8, 8);
    Calibration found = calibrate(rig, 1e-6 * rig.focal_length * rig.baseline / shift, drift);
    trusted += found.is_trusted;
    wrong += found.is_trusted && !is_at_most_one_off(found, drift);
  }
  printf("Of %d calibrations, %d are trusted, and %d of those are wrong\n", TRIALS, trusted, wrong);
  expect(wrong == 0 && trusted > TRIALS / 4, "a correction that's trusted is right");
}

// These are README.md's worked example, and the limits of what a correction can do.
static void check_drift_figures(void) {
  Survey before = survey_drifted(7.3, 1, 0), exact = survey_drifted(7.3, 1, -16);
  int correction = (int)calibrate(DEMO, millimeters(7.3), 1).correction;
  Survey after = survey_drifted(7.3, 1, correction);
  expect(before.shift == 8 && correction == -15 && after.reading == 8205, "README.md's formula finds the correction");
  expect(lround(before.median) == 946 && lround(after.median) == 57 && lround(exact.median) == 57, "it helps as much as README.md says");

  expect(survey_drifted(60.3, 6, -96).percent < 0.05, "a wall that has drifted past the largest shift is unknown");
  expect(survey_drifted(3.5, -4, 64).reading == 15000, "one that has drifted just below shift 0 gets that shift's distance");
  expect(survey_drifted(2, -4, 64).percent < 0.05, "one that has drifted well below it is unknown");
}

static Survey survey_tilted(Surface surface, double tilt) {
  surface.tilt = tilt;
  return survey(surface, 4);
}

// This is README.md's table of rows that aren't aligned.
static void check_tilt(void) {
  Surface grained = {.width = 800, .height = HEIGHT, .shift = 7.3, .finish = GRAINED, .run = 4};
  struct { double tilt; struct { int reading, percent; } grained, ordinary; } table[] = {
    {0, {8276, 41}, {8276, 97}},
    {0.05, {8421, 48}, {8276, 97}},
    {0.1, {8727, 48}, {8276, 97}},
    {0.5, {11429, 42}, {8205, 90}},
    {1, {18462, 41}, {8276, 24}},
  };
  for (size_t i = 0; i < sizeof table / sizeof *table; i++) {
    Survey of_grain = survey_tilted(grained, table[i].tilt), of_wall = survey_tilted(wall_at(7.3), table[i].tilt);
    expect(of_grain.reading == table[i].grained.reading && lround(of_grain.percent) == table[i].grained.percent,
      "a tilt moves a grained wall as README.md says");
    expect(of_wall.reading == table[i].ordinary.reading && lround(of_wall.percent) == table[i].ordinary.percent,
      "it doesn't move an ordinary one");
  }
}

int main(void) {
  check_requirements();
  check_neighbors();
  check_corrections();
  check_calibration();
  check_any_calibration();
  check_drift_figures();
  check_tilt();
  return failures > 0;
}
