// Tests cameras that aren't mounted as they should be, and README.md's steps for correcting drift.
#include "survey.h"

// Measures a wall that's truly at `shift`, with cameras that see `drift` pixels more.
static Answer drifted(double shift, double drift, int correction) {
  Setup setup = defaults(SHIFT_COUNT);
  setup.distance_settings.shift_correction = correction;

  // The answer refers to its scene, so the wall has to outlive this call.
  static Surface wall;
  wall = wall_at(shift + drift);
  return measure(shoot((Scene){WIDTH, HEIGHT, &wall, 1, NOISE}), setup);
}

static Reading drifted_reading(double shift, double drift, int correction) { return reading_of(drifted(shift, drift, correction), drift); }

static double percent_measured(Answer answer) { return score(answer, WHOLE_FRAME).distances.known.percent; }

static void check_corrections(void) {
  struct { double drift, uncorrected; int correction; double error_95; } table[] = {{1, 7273, -16, 210}, {-0.5, 8807, 8, 160}};
  for (int i = 0; i < COUNT(table); i++) {
    expect(drifted_reading(7.3, table[i].drift, 0).distance == table[i].uncorrected, "too much shift reads as nearer, and too little as farther");
    Answer corrected = drifted(7.3, table[i].drift, table[i].correction);
    Reading reading = reading_of(corrected, table[i].drift);
    expect(percent_measured(corrected) > 96.5 && reading.median_error < 60 && reading.error_95 <= table[i].error_95, "a correction undoes drift");
  }
}

static void check_limits_of_corrections(void) {
  expect(percent_measured(drifted(60.3, 6, -96)) < 0.05, "a wall that has drifted past the largest shift is unknown");
  expect(drifted_reading(3.5, -4, 64).distance == 15000, "one that has drifted just below shift 0 gets that shift's distance");
  expect(percent_measured(drifted(2, -4, 64)) < 0.05, "one that has drifted well below it is unknown");
}

static void check_corrections_that_read_as_far(void) {
  Score mistaken = score(drifted(60, 0, -1024), WHOLE_FRAME);
  expect(mistaken.distances.known.count == 271867 && mistaken.far.count == 271867, "a mistaken correction makes a wall at 1 m far");

  // Each of these is the true correction, at a wall that's within max_distance.
  for (int correction = 42; correction <= 48; correction++) {
    double drift = -correction / 16.0;
    Answer answer = drifted(60.0 / 19, drift, correction);
    double far = score(answer, WHOLE_FRAME).far.percent;
    if (correction == 42) expect(far < 1 && reading_of(answer, drift).distance == 18824, "a wall at 19 m is measured with 42");
    else if (correction == 48) expect(far < 1 && reading_of(answer, drift).distance == 20000, "and with 48");
    else expect(far > 90, "but it's far with those between");
  }
}

typedef struct { int focal_length, baseline, shift_count; } Rig;
static const Rig DEMO = {FOCAL_LENGTH, BASELINE, SHIFT_COUNT};

typedef struct { bool is_trusted; long correction; } Calibration;

static double scale_of(Rig rig) { return 16.0 * rig.focal_length * rig.baseline / 1e6; }

// Follows README.md's steps for finding a correction, at a wall that's truly `distance` millimeters away,
// even if that's too near.
static Calibration calibrate_anywhere(Rig rig, double distance, double drift) {
  double scale = scale_of(rig);
  Setup setup = {depth_default_settings(rig.shift_count), depth_default_distance_settings(rig.focal_length, rig.baseline)};
  Answer answer = measure(shoot(SCENE(NOISE, wall_at(scale / 16 / distance + drift))), setup);
  Reading reading = reading_of(answer, drift);
  bool is_near_an_end = reading.shift < 2 || reading.shift > rig.shift_count - 3;
  if (percent_measured(answer) < 50 || is_near_an_end || reading.distance == depth_far_distance) return (Calibration){0};
  return (Calibration){true, lround(scale * (1 / distance - 1 / reading.distance))};
}

static Calibration calibrate(Rig rig, double distance, double drift) {
  double nearest = fmax(scale_of(rig) / (8 * rig.shift_count), 2 * sqrt(scale_of(rig)));
  return distance < nearest ? (Calibration){0} : calibrate_anywhere(rig, distance, drift);
}

static bool is_at_most_one_off(Calibration found, double drift) { return labs(found.correction - lround(-16 * drift)) <= 1; }

static void check_calibration(void) {
  const double drifts[] = {2.5, 4, 6};
  for (int i = 0; i < COUNT(drifts); i++) {
    expect(!calibrate(DEMO, 1000, drifts[i]).is_trusted, "a wall at 1 m is turned down");
    expect(!calibrate_anywhere(DEMO, 1000, drifts[i]).is_trusted, "its reading alone shows that it can't be trusted");
  }

  // These steps land on every sixteenth of a pixel.
  for (double drift = -6; drift <= 6; drift += 3.0 / 16) {
    Calibration found = calibrate(DEMO, 2000, drift);
    expect(found.is_trusted && is_at_most_one_off(found, drift), "a wall at 2 m gives the correction");
  }
}

// Whatever the cameras, the shifts, the wall and the drift, the steps give the right correction or none.
static void check_any_calibration(void) {
  enum { TRIALS = 100 };
  int trusted = 0, wrong = 0;
  for (int i = 0; i < TRIALS; i++) {
    Rig rig = {(int)drawn(i, 0, 200000, 1000000), (int)drawn(i, 1, 20000, 200000), 8 << i % 5};
    double shift = drawn(i, 2, 0.03, i % 2 ? 1.2 : 0.5) * rig.shift_count, drift = drawn(i, 3, -8, 8);
    Calibration found = calibrate(rig, 1e-6 * rig.focal_length * rig.baseline / shift, drift);
    trusted += found.is_trusted;
    wrong += found.is_trusted && !is_at_most_one_off(found, drift);
  }
  printf("Of %d calibrations, %d are trusted, and %d of those are wrong\n", TRIALS, trusted, wrong);
  expect(wrong == 0 && trusted > TRIALS / 4, "a correction that's trusted is right");
}

static void check_worked_example(void) {
  Reading before = drifted_reading(7.3, 1, 0), exact = drifted_reading(7.3, 1, -16);
  int correction = (int)calibrate(DEMO, distance_of(7.3), 1).correction;
  Reading after = drifted_reading(7.3, 1, correction);
  expect(before.shift == 8 && correction == -15 && after.distance == 8205, "README.md's formula finds the correction");
  expect(lround(before.median_error) == 946 && lround(after.median_error) == 57 && lround(exact.median_error) == 57,
    "it helps as much as README.md says");
}

typedef struct { int distance, percent; } Figures;

static bool tilted_reads_as(Surface surface, double tilt, Figures expected) {
  surface.tilt = tilt;
  Answer answer = look_at(SCENE(NOISE, surface));
  return reading_of(answer, 0).distance == expected.distance && lround(percent_measured(answer)) == expected.percent;
}

// This is the table of rows that aren't aligned.
static void check_tilt(void) {
  Surface grained = wall_of(GRAINED, 7.3, 0);
  grained.run = 4;
  struct { double tilt; Figures grained, ordinary; } table[] = {
    {0, {8276, 41}, {8276, 97}},
    {0.05, {8421, 48}, {8276, 97}},
    {0.1, {8727, 48}, {8276, 97}},
    {0.5, {11429, 42}, {8205, 90}},
    {1, {18462, 41}, {8276, 24}},
  };
  for (int i = 0; i < COUNT(table); i++) {
    expect(tilted_reads_as(grained, table[i].tilt, table[i].grained), "a tilt moves a grained wall as its table says");
    expect(tilted_reads_as(wall_at(7.3), table[i].tilt, table[i].ordinary), "it doesn't move an ordinary one");
  }
}

static void check_mixed_up_cameras(void) {
  Shot shot = shoot(SCENE(NOISE, wall_at(40))), doubled = shot, swapped = shot;
  doubled.right = shot.left;
  Score clear = score(measure(doubled, defaults(SHIFT_COUNT)), WHOLE_FRAME);
  expect(clear.far.count == 300826 && clear.distances.known.count == 300826, "one image for both cameras reads as all clear");

  swapped.left = shot.right;
  swapped.right = shot.left;
  expect(score(measure(swapped, defaults(SHIFT_COUNT)), WHOLE_FRAME).distances.known.count == 10, "swapped images are nearly all unknown");
}

int main(void) {
  check_corrections();
  check_limits_of_corrections();
  check_corrections_that_read_as_far();
  check_calibration();
  check_any_calibration();
  check_worked_example();
  check_tilt();
  check_mixed_up_cameras();
  return failures > 0;
}
