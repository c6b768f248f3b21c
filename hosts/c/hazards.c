// Tests the built library on scenes that tempt it to give a confident wrong distance.
#include "cameras.h"
#include "depth.h"
#include "testing.h"

enum { WIDTH = 640, HEIGHT = 480, PIXELS = WIDTH * HEIGHT, SHIFT_COUNT = 64 };

static uint8_t left[PIXELS], right[PIXELS];

typedef struct { int x, y, width, height; } Area;

static const Area WHOLE_FRAME = {0, 0, WIDTH, HEIGHT};

typedef struct {
  double right, wrong;  // The percentages with a distance whose shift is within a pixel of the true one, or isn't.
  int shifted;          // How many pixels have a shift.
} Outcome;

// Measures the images with the demo's cameras, and says what became of an area of their scene.
static Outcome outcome_in(Area area, const Scene *scene, depth_Settings settings) {
  static uint8_t workspace[20000000];
  static uint16_t shifts[PIXELS], confidences[PIXELS], distances[PIXELS];
  depth_Frame frame = {WIDTH, HEIGHT, {{left, PIXELS}, WIDTH}, {{right, PIXELS}, WIDTH}};
  depth_DistanceSettings more = depth_default_distance_settings(FOCAL_LENGTH, BASELINE);
  depth_NothingOrProblem result = depth_measure_frame(&frame, &settings, &more, (depth_MutableBytes){workspace, sizeof workspace},
    (depth_MutableU16Slice){shifts, PIXELS}, (depth_MutableU16Slice){confidences, PIXELS}, (depth_MutableU16Slice){distances, PIXELS});
  expect(result.kind == depth_NothingOrProblem_ok, "a valid frame is measured");

  Outcome found = {0};
  double share = 100.0 / (area.width * area.height);
  for (int y = area.y; y < area.y + area.height; y++) {
    for (int x = area.x; x < area.x + area.width; x++) {
      found.shifted += shifts[y * WIDTH + x] != depth_unknown;
      if (distances[y * WIDTH + x] == depth_unknown_distance) continue;
      if (fabs(shifts[y * WIDTH + x] - shift_at(surface_at(scene, LEFT, x, y), y)) <= 1) found.right += share;
      else found.wrong += share;
    }
  }
  return found;
}

static Scene captured(const Surface *surfaces, int surface_count, double noise) {
  Scene scene = {WIDTH, HEIGHT, surfaces, surface_count, noise};
  capture(&scene, LEFT, left);
  capture(&scene, RIGHT, right);
  return scene;
}

// The same for a scene of these surfaces, with the default settings.
static Outcome outcome(Area area, const Surface *surfaces, int surface_count, double noise) {
  Scene scene = captured(surfaces, surface_count, noise);
  return outcome_in(area, &scene, depth_default_settings(SHIFT_COUNT));
}

static Area area_of(Surface surface) {
  return (Area){surface.x, surface.y, (int)fmin(surface.width, WIDTH - surface.x), surface.height};
}

static Surface wall_at(double shift) { return (Surface){.width = 800, .height = HEIGHT, .shift = shift}; }

static Surface rope_of(int rows) { return (Surface){.y = 200, .width = 800, .height = rows, .shift = 40, .finish = BLANK}; }

static void check_ropes(void) {
  const int heights[] = {1, 2, 3, 4, 8};
  for (size_t i = 0; i < sizeof heights / sizeof *heights; i++) {
    Surface rope = rope_of(heights[i]);
    expect(outcome(area_of(rope), (Surface[]){wall_at(7), rope}, 2, 4).shifted == 0, "a plain rope gets no shift");
  }
}

static void check_plain_box(void) {
  Surface box = {.x = 200, .y = 200, .width = 100, .height = 100, .shift = 40, .finish = BLANK};
  Outcome found = outcome((Area){207, 200, 86, 100}, (Surface[]){wall_at(7), box}, 2, 4);
  expect(found.shifted == 0, "the inside of a noisy plain box gets no shift");
}

// Whatever a plain thing's height, place and distance, it gets no shift but at the ends of its rows.
static void check_any_plain_things(void) {
  enum { TRIALS = 60, END = 7 };
  int misread = 0;
  for (int i = 0; i < TRIALS; i++) {
    // Many are thin, and some run off the right of the frame.
    int height = (int)exp(drawn(i, 0, 0, 5)), x = (int)drawn(i, 1, 0, 500), y = (int)drawn(i, 2, 0, HEIGHT - height);
    Surface wall = wall_at(drawn(i, 3, 0, 30));
    Surface thing = {x, y, (int)drawn(i, 4, 2 * END + 1, 400), height, .shift = wall.shift + drawn(i, 5, 0.1, 60), .finish = BLANK};
    Area inside = {x + END, y, (int)fmin(thing.width - END, WIDTH - x) - END, height};
    Scene scene = captured((Surface[]){wall, thing}, 2, i % 5);
    depth_Settings settings = depth_default_settings(SHIFT_COUNT);
    if (i % 3 == 0) settings.min_support = 0;
    misread += outcome_in(inside, &scene, settings).shifted > 0;
  }
  printf("%d of %d plain things got a shift\n", misread, TRIALS);
  expect(misread == 0, "no plain thing gets a shift");
}

// This is README.md's table of how to set min_contrast.
static void check_contrast_for_noise(void) {
  struct { int noise, min_contrast, rope, wall; } table[] = {
    {4, 9, 0, 97}, {8, 9, 80, 95}, {8, 17, 0, 95}, {16, 9, 52, 72}, {16, 33, 0, 71},
  };
  for (size_t i = 0; i < sizeof table / sizeof *table; i++) {
    depth_Settings settings = depth_default_settings(SHIFT_COUNT);
    settings.min_contrast = table[i].min_contrast;
    Surface aisle[] = {wall_at(7), rope_of(2)}, wall = wall_at(7.3);
    Scene scene = captured(aisle, 2, table[i].noise);
    expect(lround(outcome_in(area_of(aisle[1]), &scene, settings).wrong) == table[i].rope, "noise hides a rope as README.md says");
    scene = captured(&wall, 1, table[i].noise);
    expect(lround(outcome_in(WHOLE_FRAME, &scene, settings).right) == table[i].wall, "contrast costs what README.md says");
  }
}

// Mixes a quarter of the row above and of the row below into each row, as a soft lens would.
static void blur(uint8_t *pixels) {
  static uint8_t sharp[PIXELS];
  memcpy(sharp, pixels, PIXELS);
  for (int i = WIDTH; i < PIXELS - WIDTH; i++) pixels[i] = (sharp[i - WIDTH] + 2 * sharp[i] + sharp[i + WIDTH] + 2) / 4;
}

static long wrong_on_thing(Surface thing) { return lround(outcome(area_of(thing), (Surface[]){wall_at(7), thing}, 2, 4).wrong); }

// This is README.md's list of what gets past min_contrast.
static void check_what_has_contrast(void) {
  Surface aisle[] = {wall_at(7), rope_of(2)};
  Scene scene = captured(aisle, 2, 4);
  blur(left);
  blur(right);
  expect(lround(outcome_in(area_of(aisle[1]), &scene, depth_default_settings(SHIFT_COUNT)).wrong) == 93, "a blurred rope gets through");

  // Each row of this rope starts five columns after the one above.
  Surface steps[101] = {wall_at(7)};
  for (int i = 1; i <= 100; i++) steps[i] = (Surface){60 + 5 * i, 200 + i, 10, 1, .shift = 40, .finish = BLANK};
  double sloping = outcome(WHOLE_FRAME, steps, 101, 4).wrong * PIXELS / (100 * 10);
  expect(lround(sloping) == 57, "a sloping rope gets through");

  Surface textured = rope_of(2);
  textured.finish = TEXTURED;
  expect(wrong_on_thing(textured) == 41, "a textured rope gets through");
  expect(wrong_on_thing((Surface){300, 0, 2, HEIGHT, .shift = 40, .finish = BLANK}) == 42, "an upright rope gets through");
}

int main(void) {
  check_ropes();
  check_plain_box();
  check_any_plain_things();
  check_contrast_for_noise();
  check_what_has_contrast();
  return failures > 0;
}
