// Tests the built library on scenes that tempt it to give a confident wrong distance.
#include "cameras.h"
#include "depth.h"
#include "testing.h"

enum { WIDTH = 640, HEIGHT = 480, PIXELS = WIDTH * HEIGHT, SHIFT_COUNT = 64 };

static uint8_t left[PIXELS], right[PIXELS];

typedef struct { int x, y, width, height; } Area;

static const Area WHOLE_FRAME = {0, 0, WIDTH, HEIGHT};

// The columns in which all of the shifts are in view.
static const Area IN_VIEW = {SHIFT_COUNT + 1, 0, WIDTH - SHIFT_COUNT - 1, HEIGHT};

typedef struct {
  double right, wrong;  // The percentages with a distance whose shift is within a pixel of the true one, or isn't.
  int shifted;          // How many pixels have a shift.
} Outcome;

// Measures the images with the demo's cameras, and says what became of an area of their scene.
static Outcome outcome_in(Area area, const Scene *scene, depth_Settings settings) {
  static uint8_t workspace[20000000];
  static uint16_t shifts[PIXELS], confidences[PIXELS], distances[PIXELS];
  depth_Frame frame = {WIDTH, HEIGHT, {{left, PIXELS}, WIDTH}, {{right, PIXELS}, WIDTH}};
  depth_DistanceSettings more = depth_default_distance_settings(FOCAL_LENGTH, BASELINE);
  depth_NothingOrProblem result = depth_measure_frame(&frame, &settings, &more, (depth_MutableBytes){workspace, sizeof workspace},
    (depth_MutableU16Slice){shifts, PIXELS}, (depth_MutableU16Slice){confidences, PIXELS}, (depth_MutableU16Slice){distances, PIXELS});
  expect(result.kind == depth_NothingOrProblem_ok, "a valid frame is measured");

  Outcome found = {0};
  double share = 100.0 / (area.width * area.height);
  for (int y = area.y; y < area.y + area.height; y++) {
    for (int x = area.x; x < area.x + area.width; x++) {
      found.shifted += shifts[y * WIDTH + x] != depth_unknown;
      if (distances[y * WIDTH + x] == depth_unknown_distance) continue;
      if (fabs(shifts[y * WIDTH + x] - shift_at(surface_at(scene, LEFT, x, y), y)) <= 1) found.right += share;
      else found.wrong += share;
    }
  }
  return found;
}

static Scene captured(const Surface *surfaces, int surface_count, double noise) {
  Scene scene = {WIDTH, HEIGHT, surfaces, surface_count, noise};
  capture(&scene, LEFT, left);
  capture(&scene, RIGHT, right);
  return scene;
}

// The same for a scene of these surfaces, with the default settings.
static Outcome outcome(Area area, const Surface *surfaces, int surface_count, double noise) {
  Scene scene = captured(surfaces, surface_count, noise);
  return outcome_in(area, &scene, depth_default_settings(SHIFT_COUNT));
}

static Area area_of(Surface surface) {
  return (Area){surface.x, surface.y, (int)fmin(surface.width, WIDTH - surface.x), surface.height};
}

static Surface wall_at(double shift) { return (Surface){.width = 800, .height = HEIGHT, .shift = shift}; }

static double wrong_on_repeats(double shift, double period) {
  Surface wall = wall_at(shift);
  wall.period = period;
  return outcome(IN_VIEW, &wall, 1, 4).wrong;
}

// Each true shift is between two whole ones, and is a period away from a whole one.
static void check_packs(void) {
  Surface patch = {.x = 250, .y = 140, .width = 122, .height = 200, .shift = 50.5, .period = 40.5};
  double near = wrong_on_repeats(50.5, 40.5), far = wrong_on_repeats(23.5, 32.5);
  double few = outcome(area_of(patch), (Surface[]){wall_at(7), patch}, 2, 4).wrong;
  printf("Packs are %.2f%%, %.2f%% and %.2f%% wrong\n", near, far, few);
  expect(near < 2, "packs at 1.2 m don't read as 6 m");
  expect(far < 2, "packs at 2.6 m don't read as 1.1 m");
  expect(few < 3, "a few packs in front of a wall don't read as 6 m");
}

// However a wall repeats, if its true shift is among those tried, it's right or unknown.
static void check_any_repeats(void) {
  double worst = 0, worst_midway = 0;
  for (int i = 0; i < 200; i++) worst = fmax(worst, wrong_on_repeats(drawn(i, 0, 3, 62), drawn(i, 1, 5, 60)));

  // Few of those are the hardest kind, so here's one midway between each two shifts, with a repeat at a whole one.
  for (int i = 0; i < SHIFT_COUNT - 1; i++) {
    double farthest = fmax(i, SHIFT_COUNT - 2 - i);
    worst_midway = fmax(worst_midway, wrong_on_repeats(i + 0.5, floor(drawn(i, 2, 5, farthest)) + 0.5));
  }
  printf("Repeating walls are at worst %.2f%% wrong, and %.2f%% midway between shifts\n", worst, worst_midway);
  expect(worst <= 3 && worst_midway <= 3, "no repeating wall is over 3% wrong");
}

// This is README.md's table of repeating walls.
static void check_repeat_figures(void) {
  Area left_edge = {12, 0, 40, HEIGHT};  // These columns have shift 10 in view, but not 50.
  struct { Area area; double shift; Finish finish; double noise, by_support[2]; } table[] = {
    {IN_VIEW, 50.5, TEXTURED, 4, {0.3, 0}},
    {IN_VIEW, 50.5, TEXTURED, 1, {2.2, 0}},
    {IN_VIEW, 50.5, TEXTURED, 16, {2.8, 0}},
    {IN_VIEW, 50.5, SPECKLED, 4, {52.6, 29}},
    {left_edge, 50.5, TEXTURED, 4, {90, 89.3}},
    {WHOLE_FRAME, 70.5, TEXTURED, 4, {93.2, 92.3}},
  };
  for (size_t i = 0; i < sizeof table / sizeof *table; i++) {
    Surface wall = {.width = 800, .height = HEIGHT, .shift = table[i].shift, .finish = table[i].finish, .period = 40.5};
    Scene scene = captured(&wall, 1, table[i].noise);
    for (int m = 0; m < 2; m++) {
      depth_Settings settings = depth_default_settings(SHIFT_COUNT);
      settings.min_support = m ? 80 : 40;
      double wrong = outcome_in(table[i].area, &scene, settings).wrong;
      expect(fabs(wrong - table[i].by_support[m]) <= 0.05, "a repeating wall is as wrong as README.md says");
    }
  }
}

static Surface rope_of(int rows) { return (Surface){.y = 200, .width = 800, .height = rows, .shift = 40, .finish = BLANK}; }

static void check_ropes(void) {
  const int heights[] = {1, 2, 3, 4, 8};
  for (size_t i = 0; i < sizeof heights / sizeof *heights; i++) {
    Surface rope = rope_of(heights[i]);
    expect(outcome(area_of(rope), (Surface[]){wall_at(7), rope}, 2, 4).shifted == 0, "a plain rope gets no shift");
  }
}

static void check_plain_box(void) {
  Surface box = {.x = 200, .y = 200, .width = 100, .height = 100, .shift = 40, .finish = BLANK};
  Outcome found = outcome((Area){207, 200, 86, 100}, (Surface[]){wall_at(7), box}, 2, 4);
  expect(found.shifted == 0, "the inside of a noisy plain box gets no shift");
}

// Whatever a plain thing's height, place and distance, it gets no shift but at the ends of its rows.
static void check_any_plain_things(void) {
  enum { TRIALS = 60, END = 7 };
  int misread = 0;
  for (int i = 0; i < TRIALS; i++) {
    // Many are thin, and some run off the right of the frame.
    int height = (int)exp(drawn(i, 0, 0, 5)), x = (int)drawn(i, 1, 0, 500), y = (int)drawn(i, 2, 0, HEIGHT - height);
    Surface wall = wall_at(drawn(i, 3, 0, 30));
    Surface thing = {x, y, (int)drawn(i, 4, 2 * END + 1, 400), height, .shift = wall.shift + drawn(i, 5, 0.1, 60), .finish = BLANK};
    Area inside = {x + END, y, (int)fmin(thing.width - END, WIDTH - x) - END, height};
    Scene scene = captured((Surface[]){wall, thing}, 2, i % 5);
    depth_Settings settings = depth_default_settings(SHIFT_COUNT);
    if (i % 3 == 0) settings.min_support = 0;
    misread += outcome_in(inside, &scene, settings).shifted > 0;
  }
  printf("%d of %d plain things got a shift\n", misread, TRIALS);
  expect(misread == 0, "no plain thing gets a shift");
}

// This is README.md's table of how to set min_contrast.
static void check_contrast_for_noise(void) {
  struct { int noise, min_contrast, rope, wall; } table[] = {
    {4, 9, 0, 97}, {8, 9, 80, 95}, {8, 17, 0, 95}, {16, 9, 52, 72}, {16, 33, 0, 71},
  };
  for (size_t i = 0; i < sizeof table / sizeof *table; i++) {
    depth_Settings settings = depth_default_settings(SHIFT_COUNT);
    settings.min_contrast = table[i].min_contrast;
    Surface aisle[] = {wall_at(7), rope_of(2)}, wall = wall_at(7.3);
    Scene scene = captured(aisle, 2, table[i].noise);
    expect(lround(outcome_in(area_of(aisle[1]), &scene, settings).wrong) == table[i].rope, "noise hides a rope as README.md says");
    scene = captured(&wall, 1, table[i].noise);
    expect(lround(outcome_in(WHOLE_FRAME, &scene, settings).right) == table[i].wall, "contrast costs what README.md says");
  }
}

// Mixes a quarter of the row above and of the row below into each row, as a soft lens would.
static void blur(uint8_t *pixels) {
  static uint8_t sharp[PIXELS];
  memcpy(sharp, pixels, PIXELS);
  for (int i = WIDTH; i < PIXELS - WIDTH; i++) pixels[i] = (sharp[i - WIDTH] + 2 * sharp[i] + sharp[i + WIDTH] + 2) / 4;
}

static long wrong_on_thing(Surface thing) { return lround(outcome(area_of(thing), (Surface[]){wall_at(7), thing}, 2, 4).wrong); }

// This is README.md's list of what gets past min_contrast.
static void check_what_has_contrast(void) {
  Surface aisle[] = {wall_at(7), rope_of(2)};
  Scene scene = captured(aisle, 2, 4);
  blur(left);
  blur(right);
  expect(lround(outcome_in(area_of(aisle[1]), &scene, depth_default_settings(SHIFT_COUNT)).wrong) == 93, "a blurred rope gets through");

  // Each row of this rope starts five columns after the one above.
  Surface steps[101] = {wall_at(7)};
  for (int i = 1; i <= 100; i++) steps[i] = (Surface){60 + 5 * i, 200 + i, 10, 1, .shift = 40, .finish = BLANK};
  double sloping = outcome(WHOLE_FRAME, steps, 101, 4).wrong * PIXELS / (100 * 10);
  expect(lround(sloping) == 57, "a sloping rope gets through");

  Surface textured = rope_of(2);
  textured.finish = TEXTURED;
  expect(wrong_on_thing(textured) == 41, "a textured rope gets through");
  expect(wrong_on_thing((Surface){300, 0, 2, HEIGHT, .shift = 40, .finish = BLANK}) == 42, "an upright rope gets through");
}

int main(void) {
  check_packs();
  check_any_repeats();
  check_repeat_figures();
  check_ropes();
  check_plain_box();
  check_any_plain_things();
  check_contrast_for_noise();
  check_what_has_contrast();
  return failures > 0;
}
