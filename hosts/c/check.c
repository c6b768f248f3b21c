// Tests the built library from C, on scenes whose true shifts are known, and at its size limits.
#include "cameras.h"
#include "depth.h"
#include "plain.h"
#include "testing.h"

_Static_assert(depth_Problem_workspace_too_small == 7 && depth_Problem_bad_cameras == 8
  && depth_Problem_bad_max_distance == 9 && depth_Problem_bad_min_neighbors == 10
  && depth_Problem_bad_shift_correction == 11 && depth_Problem_bad_min_contrast == 12, "refusals keep their numbers");

typedef struct { uint16_t *shifts, *confidences; } Answer;

// Matches a frame in the workspace that a refusal asks for, and checks the rules that hold for any
// frame. The memory is left for the process's end to free.
static Answer match(int width, int height, const uint8_t *left, const uint8_t *right, depth_Settings settings) {
  size_t pixels = (size_t)width * height;
  depth_Frame frame = {width, height, {{left, pixels}, width}, {{right, pixels}, width}};
  depth_MutableU16Slice shifts = {allocate(2 * pixels), pixels}, confidences = {allocate(2 * pixels), pixels};

  depth_NothingOrProblem result = depth_match_frame(&frame, &settings, (depth_MutableBytes){NULL, 0}, shifts, confidences);
  if (result.kind != depth_NothingOrProblem_failed || result.failed.kind != depth_Problem_workspace_too_small) {
    puts("FAILED: an empty workspace is refused");
    exit(1);
  }
  size_t needed = (size_t)result.failed.workspace_too_small;
  uint8_t *workspace = allocate(needed);
  result = depth_match_frame(&frame, &settings, (depth_MutableBytes){workspace, needed - 1}, shifts, confidences);
  expect(result.kind == depth_NothingOrProblem_failed, "one byte too few is refused");
  result = depth_match_frame(&frame, &settings, (depth_MutableBytes){workspace, needed}, shifts, confidences);
  expect(result.kind == depth_NothingOrProblem_ok, "the size that was asked for is enough");

  bool is_inside = true, is_unshared = true, is_confident = true;
  int *claimed_in_row = calloc((size_t)width, sizeof(int));
  for (size_t i = 0; i < pixels; i++) {
    int x = (int)(i % width), row = (int)(i / width) + 1, shift = shifts.data[i];
    is_confident &= shift == depth_unknown ? confidences.data[i] == 0 : confidences.data[i] >= settings.min_confidence;
    if (shift == depth_unknown) continue;
    is_inside &= shift <= x && shift < settings.shift_count;
    if (!is_inside) break;
    is_unshared &= claimed_in_row[x - shift] != row;
    claimed_in_row[x - shift] = row;
  }
  free(claimed_in_row);
  expect(is_inside, "no match points outside the right image");
  expect(is_unshared, "no two left pixels match the same right pixel");
  expect(is_confident, "a known pixel has the minimum confidence, and an unknown one has 0");
  return (Answer){shifts.data, confidences.data};
}

// Percentages, of the pixels inside the border.
typedef struct {
  double found;   // Of those that both cameras see, how many got their shift to within a pixel.
  double wrong;   // Of those that both cameras see, how many got another shift.
  double ghosts;  // Of those that are hidden from the right camera, how many got a shift.
} Score;

static double percent(double part, double whole) { return whole > 0 ? 100 * part / whole : 0; }

static Answer match_scene(Scene scene, depth_Settings settings) {
  size_t pixels = (size_t)scene.width * scene.height;
  uint8_t *left = allocate(pixels), *right = allocate(pixels);
  capture(&scene, LEFT, left);
  capture(&scene, RIGHT, right);
  return match(scene.width, scene.height, left, right, settings);
}

static Score score(const char *name, Scene scene, int shift_count) {
  Answer answer = match_scene(scene, depth_default_settings(shift_count));
  double seen = 0, hidden = 0, found = 0, wrong = 0, ghosts = 0;
  for (int y = 2; y < scene.height - 2; y++) {
    for (int x = 2; x < scene.width - 2; x++) {
      const Surface *surface = surface_at(&scene, LEFT, x, y);
      double truth = shift_at(surface, y);
      int shift = answer.shifts[(size_t)y * scene.width + x];
      bool is_seen = x >= truth && surface_at(&scene, RIGHT, x - truth, y) == surface;
      bool is_known = shift != depth_unknown, is_right = is_known && fabs(shift - truth) <= 1;
      seen += is_seen;
      found += is_seen && is_right;
      wrong += is_seen && is_known && !is_right;
      hidden += !is_seen;
      ghosts += !is_seen && is_known;
    }
  }

  Score result = {percent(found, seen), percent(wrong, seen), percent(ghosts, hidden)};
  printf("%-22s found %6.2f%%, wrong %.2f%%, ghosts %.2f%%\n", name, result.found, result.wrong, result.ghosts);
  return result;
}

static Score score_wall(const char *name, Surface wall, double noise) {
  wall.width = 800;
  wall.height = 240;
  return score(name, (Scene){320, 240, &wall, 1, noise}, 64);
}

static void check_scenes(void) {
  // These can't be matched, so even a right answer would be a guess.
  struct { const char *name; Surface wall; double noise, allowed; } hopeless[] = {
    {"wall that's too near", {.shift = 90}, 4, 0.12},
  };
  for (size_t i = 0; i < sizeof hopeless / sizeof *hopeless; i++) {
    Score guesses = score_wall(hopeless[i].name, hopeless[i].wall, hopeless[i].noise);
    expect(guesses.found + guesses.wrong <= hopeless[i].allowed && guesses.ghosts <= hopeless[i].allowed, hopeless[i].name);
  }
}

// Percentages, of all of a surface's pixels in the left image.
typedef struct {
  double found;      // How many got their shift to within a pixel.
  double wrong;      // How many got another shift.
  double like_wall;  // How many got exactly the shift of the scene's first surface.
} Shares;

// Matches a scene, and says what became of one surface in it.
static Shares shares_in(Scene scene, depth_Settings settings, Surface surface) {
  Answer answer = match_scene(scene, settings);
  double all = 0, found = 0, wrong = 0, like_wall = 0;
  for (int y = surface.y; y < surface.y + surface.height; y++) {
    for (int x = surface.x; x < smaller(surface.x + surface.width, scene.width); x++) {
      int shift = answer.shifts[y * scene.width + x];
      bool is_right = fabs(shift - shift_at(&surface, y)) <= 1;
      all++;
      found += is_right;
      wrong += shift != depth_unknown && !is_right;
      like_wall += shift == scene.surfaces[0].shift;
    }
  }
  return (Shares){percent(found, all), percent(wrong, all), percent(like_wall, all)};
}

// The same for a 640 by 480 frame with a noise of 4, 64 shifts and the default settings.
static Shares shares(const char *name, Surface surface, const Surface *surfaces, int surface_count) {
  Shares result = shares_in((Scene){640, 480, surfaces, surface_count, 4}, depth_default_settings(64), surface);
  printf("%-22s found %6.2f%%, wrong %.2f%%\n", name, result.found, result.wrong);
  return result;
}

static void check_small_things(void) {
  enum { WALL_SHIFT = 7 };
  Surface wall = {.width = 800, .height = 480, .shift = WALL_SHIFT};

  // Each has a limit on the percentage of it that's reported as the wall.
  struct { const char *name; Surface thing; double missed; } things[] = {
    {"small box", {.x = 300, .y = 200, .width = 8, .height = 8, .shift = 40}, 10},
    {"thin post", {.x = 300, .width = 4, .height = 480, .shift = 40}, 3},
    {"box that's too near", {.x = 300, .y = 200, .width = 32, .height = 32, .shift = 90}, 4},
    {"post in one view", {.x = 20, .width = 8, .height = 480, .shift = 60}, 9},
  };
  for (size_t i = 0; i < sizeof things / sizeof *things; i++) {
    Surface aisle[] = {wall, things[i].thing};
    expect(shares(things[i].name, things[i].thing, aisle, 2).like_wall < things[i].missed, things[i].name);
  }

  Surface box = things[0].thing, hidden = box, aisle[] = {wall, box};
  hidden.x -= (int)box.shift - WALL_SHIFT;
  expect(shares("small hidden area", hidden, aisle, 2).like_wall < 30, "most of a small hidden area isn't filled in");
}

static void check_limits(void) {
  Surface wall = {.width = 200000, .height = 65535, .shift = 5};
  expect(score("widest frame", (Scene){65535, 12, &wall, 1, 0}, 32).found > 95, "the widest frame is matched");
  expect(score("tallest frame", (Scene){40, 65535, &wall, 1, 0}, 32).found > 85, "the tallest frame is matched");
  wall.shift = 3000;
  expect(score("most shifts", (Scene){4000, 16, &wall, 1, 0}, 65535).found > 90, "a large shift is found");
}

static uint64_t fingerprint(Answer answer, int pixels) {
  uint64_t hash = 0;
  for (int i = 0; i < pixels; i++) hash = (hash * 48271 + answer.shifts[i] * 1000 + answer.confidences[i]) % 2147483647;
  return hash;
}

// Stet's tests run vector code a lane at a time. This checks the real instructions against the plain
// matcher, which gets the same fingerprint for the same frame in depth.tests.
static void check_fingerprint(void) {
  enum { WIDTH = 100, HEIGHT = 12 };
  uint8_t left[WIDTH * HEIGHT], right[WIDTH * HEIGHT];
  uint64_t state = 1;
  for (int i = 0; i < WIDTH * HEIGHT; i++) {
    state = state * 48271 % 2147483647;
    left[i] = state % 7;
  }
  for (int i = 0; i < WIDTH * HEIGHT; i++) right[i] = left[(i + (i % WIDTH < 20 ? 66 : 15 + i / WIDTH / 4)) % (WIDTH * HEIGHT)];

  depth_Settings settings = {70, 12, 60, 1, 0, 0};
  Answer answer = match(WIDTH, HEIGHT, left, right, settings);
  expect(fingerprint(answer, WIDTH * HEIGHT) == 215382555, "the vector code gives the plain matcher's answers");

  depth_Frame frame = {WIDTH, HEIGHT, {{left, sizeof left}, WIDTH}, {{right, sizeof right}, WIDTH}};
  Answer plain = {allocate(2 * WIDTH * HEIGHT), allocate(2 * WIDTH * HEIGHT)};
  plain_match(&frame, &settings, plain.shifts, plain.confidences);
  expect(fingerprint(plain, WIDTH * HEIGHT) == 215382555, "the plain matchers in C and in Stet agree");
}

int main(void) {
  check_scenes();
  check_small_things();
  check_limits();
  check_fingerprint();
  return failures > 0;
}
