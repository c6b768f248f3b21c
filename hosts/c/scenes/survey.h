// How each test of a scene captures it, calls the library and scores the answer:
//
//   score(measure(shoot(scene), defaults(SHIFT_COUNT)), area)
#ifndef SURVEY_H
#define SURVEY_H

#include "../cameras.h"
#include "../testing.h"
#include "depth.h"

// ---- Scenes ----

enum { WIDTH = 640, HEIGHT = 480, PIXELS = WIDTH * HEIGHT, SHIFT_COUNT = 64, NOISE = 4 };

// A scene of the usual size. Its surfaces last until the end of the enclosing block.
#define SCENE(noise, ...) \
  ((Scene){WIDTH, HEIGHT, (Surface[]){__VA_ARGS__}, sizeof((Surface[]){__VA_ARGS__}) / sizeof(Surface), noise})

// A quarter of the usual size.
#define SMALL_SCENE(noise, surface) ((Scene){WIDTH / 2, HEIGHT / 2, (Surface[]){surface}, 1, noise})

// A wall is wider than the frame, so that it fills both cameras' views.
static inline Surface wall_of(Finish finish, double shift, double period) {
  return (Surface){.width = 800, .height = HEIGHT, .shift = shift, .finish = finish, .period = period};
}

static inline Surface wall_at(double shift) { return wall_of(TEXTURED, shift, 0); }

// What stands behind the things that a test is about, at 8.6 m.
static inline Surface back_wall(void) { return wall_at(7); }

// The lower the cameras are, the faster a floor's shift grows with each row.
static inline Surface floor_with(double slope) {
  Surface floor = wall_at(5);
  floor.slope = slope;
  return floor;
}

static inline Surface usual_floor(void) { return floor_with(0.1); }

// Its true shift is between two whole pixels, and the next stripe's is exactly 40.
static inline Surface striped_wall(void) { return wall_of(STRIPED, 30.6, 9.4); }

// The wall's shift is three stripes from the crate's.
static inline Surface wall_behind_crate(void) { return wall_at(4); }

static inline Surface striped_crate(void) {
  return (Surface){.x = 200, .y = 150, .width = 240, .height = 150, .shift = 40, .finish = STRIPED, .period = 12};
}

static inline Surface too_near_wall(void) { return wall_at(90); }

// ---- Capturing and calling ----

// Memory that's used again for each frame, so a Shot or an Answer only lasts until the next one.
typedef struct { uint8_t *end; size_t room; } Pool;

// Like `allocate`, this returns junk that ends at a page which can't be touched.
static inline void *reuse(Pool *pool, size_t size) {
  if (size > pool->room) *pool = (Pool){(uint8_t *)allocate(size) + size, size};
  return memset(pool->end - size, JUNK, size);
}

typedef struct { Scene scene; uint8_t *left, *right; int stride; } Shot;

static inline Shot shoot(Scene scene) {
  static Pool left, right;
  size_t pixels = (size_t)scene.width * scene.height;
  Shot shot = {scene, reuse(&left, pixels), reuse(&right, pixels), scene.width};
  capture(&scene, LEFT, shot.left);
  capture(&scene, RIGHT, shot.right);
  return shot;
}

static inline depth_Frame frame_of(Shot shot) {
  size_t size = (size_t)(shot.scene.height - 1) * shot.stride + shot.scene.width;
  return (depth_Frame){shot.scene.width, shot.scene.height, {{shot.left, size}, shot.stride}, {{shot.right, size}, shot.stride}};
}

typedef struct { depth_Settings settings; depth_DistanceSettings distance_settings; } Setup;

static inline Setup defaults(int shift_count) {
  return (Setup){depth_default_settings(shift_count), depth_default_distance_settings(FOCAL_LENGTH, BASELINE)};
}

typedef struct { Scene scene; uint16_t *shifts, *confidences, *distances; } Answer;

static inline depth_MutableU16Slice output_for(Scene scene, Pool *pool) {
  size_t pixels = (size_t)scene.width * scene.height;
  return (depth_MutableU16Slice){reuse(pool, 2 * pixels), pixels};
}

// Checks the rules that hold for any frame.
static inline void check_rules(Answer answer, depth_Settings settings) {
  bool is_inside = true, is_unshared = true, is_confident = true;
  int width = answer.scene.width, *claimed_in_row = calloc((size_t)width, sizeof(int));
  for (int i = 0; i < width * answer.scene.height; i++) {
    int x = i % width, row = i / width + 1, shift = answer.shifts[i];
    is_confident &= shift == depth_unknown ? answer.confidences[i] == 0 : answer.confidences[i] >= settings.min_confidence;
    if (shift == depth_unknown) continue;
    is_inside &= shift <= x && shift < settings.shift_count;
    if (!is_inside) break;
    is_unshared &= claimed_in_row[x - shift] != row;
    claimed_in_row[x - shift] = row;
  }
  free(claimed_in_row);
  expect(is_inside, "no match points outside the right image");
  expect(is_unshared, "no two left pixels match the same right pixel");
  expect(is_confident, "a known pixel has the minimum confidence, and an unknown one has 0");
}

// Makes both calls, which have to agree, in the workspace that a refusal asks for.
static inline Answer measure(Shot shot, Setup setup) {
  static Pool workspaces, outputs[5];
  depth_Frame frame = frame_of(shot);
  depth_MutableU16Slice matched_shifts = output_for(shot.scene, &outputs[0]), matched_confidences = output_for(shot.scene, &outputs[1]);
  depth_MutableU16Slice shifts = output_for(shot.scene, &outputs[2]), confidences = output_for(shot.scene, &outputs[3]);
  depth_MutableU16Slice distances = output_for(shot.scene, &outputs[4]);

  depth_NothingOrProblem result = depth_match_frame(&frame, &setup.settings, (depth_MutableBytes){NULL, 0}, matched_shifts, matched_confidences);
  if (result.kind != depth_NothingOrProblem_failed || result.failed.kind != depth_Problem_workspace_too_small) {
    puts("FAILED: an empty workspace is refused");
    exit(1);
  }
  size_t needed = (size_t)result.failed.workspace_too_small;
  depth_MutableBytes workspace = {reuse(&workspaces, needed), needed}, too_small = {workspace.data, needed - 1};
  result = depth_match_frame(&frame, &setup.settings, too_small, matched_shifts, matched_confidences);
  expect(result.kind == depth_NothingOrProblem_failed, "one byte too few is refused");
  result = depth_match_frame(&frame, &setup.settings, workspace, matched_shifts, matched_confidences);
  expect(result.kind == depth_NothingOrProblem_ok, "the size that was asked for is enough");

  result = depth_measure_frame(&frame, &setup.settings, &setup.distance_settings, workspace, shifts, confidences, distances);
  expect(result.kind == depth_NothingOrProblem_ok, "a valid frame is measured");
  expect(memcmp(shifts.data, matched_shifts.data, 2 * shifts.size) == 0
    && memcmp(confidences.data, matched_confidences.data, 2 * confidences.size) == 0, "both calls give the same shifts and confidences");

  Answer answer = {shot.scene, shifts.data, confidences.data, distances.data};
  check_rules(answer, setup.settings);
  return answer;
}

static inline Answer look_at(Scene scene) { return measure(shoot(scene), defaults(SHIFT_COUNT)); }

// ---- Scoring ----

// Some of the left image's pixels: a rectangle's, or just those of them that the right camera sees or doesn't.
typedef enum { ALL, SEEN, HIDDEN } Part;
typedef struct { int x, y, width, height; Part part; } Area;

static const Area WHOLE_FRAME = {0, 0, WIDTH, HEIGHT, ALL};

static inline Area area_of(Surface surface) {
  return (Area){surface.x, surface.y, (int)fmin(surface.width, WIDTH - surface.x), surface.height, ALL};
}

static inline Area inside_border(Scene scene, Part part) { return (Area){2, 2, scene.width - 4, scene.height - 4, part}; }

// A number of pixels, and what percentage that is of their area.
typedef struct { int count; double percent; } Share;

// The pixels that aren't unknown. One is right if its shift is within a pixel of the true one, and otherwise wrong.
typedef struct { Share known, right, wrong; } Tally;

typedef struct {
  Tally shifts;
  Tally distances;  // Far counts as a distance.
  Share far;
  Share like_wall;  // Those that have exactly the shift of the scene's first surface.
} Score;

static inline double percent(double part, double whole) { return whole > 0 ? 100 * part / whole : 0; }

static inline Share share_of(int count, int pixels) { return (Share){count, percent(count, pixels)}; }

static inline Tally tally_of(int known, int right, int pixels) {
  return (Tally){share_of(known, pixels), share_of(right, pixels), share_of(known - right, pixels)};
}

static inline double true_shift(const Scene *scene, int x, int y) { return shift_at(surface_at(scene, LEFT, x, y), y); }

static inline Part part_at(const Scene *scene, int x, int y) {
  double right_x = x - true_shift(scene, x, y);
  return right_x >= 0 && surface_at(scene, RIGHT, right_x, y) == surface_at(scene, LEFT, x, y) ? SEEN : HIDDEN;
}

static inline Score score(Answer answer, Area area) {
  const Scene *scene = &answer.scene;
  int pixels = 0, shifts = 0, right_shifts = 0, distances = 0, right_distances = 0, far = 0, like_wall = 0;
  for (int y = area.y; y < area.y + area.height; y++) {
    for (int x = area.x; x < area.x + area.width; x++) {
      if (area.part != ALL && area.part != part_at(scene, x, y)) continue;
      int shift = answer.shifts[y * scene->width + x], distance = answer.distances[y * scene->width + x];
      bool is_right = fabs(shift - true_shift(scene, x, y)) <= 1;
      pixels++;
      shifts += shift != depth_unknown;
      right_shifts += shift != depth_unknown && is_right;
      distances += distance != depth_unknown_distance;
      right_distances += distance != depth_unknown_distance && is_right;
      far += distance == depth_far_distance;
      like_wall += shift == scene->surfaces[0].shift;
    }
  }
  return (Score){
    tally_of(shifts, right_shifts, pixels), tally_of(distances, right_distances, pixels), share_of(far, pixels), share_of(like_wall, pixels),
  };
}

// Where a scene can't be matched, even a right shift is a guess. This is the percentage of its seen
// pixels or of its hidden ones that get a shift, whichever is higher.
static inline double percent_guessed(Scene scene) {
  Answer answer = look_at(scene);
  Score seen = score(answer, inside_border(scene, SEEN)), hidden = score(answer, inside_border(scene, HIDDEN));
  return fmax(seen.shifts.known.percent, hidden.shifts.known.percent);
}

// What a frame of the usual size reads as, over the pixels that have a distance. It's all 0 if none has.
typedef struct {
  double distance, shift;         // Their medians.
  double median_error, error_95;  // The millimeters of error that half and 95% of them are within.
} Reading;

// The true distance of a shift, with the demo's cameras.
static inline double distance_of(double shift) { return (double)FOCAL_LENGTH * BASELINE / 1e6 / shift; }

static inline int by_size(const void *a, const void *b) {
  return (*(const double *)a > *(const double *)b) - (*(const double *)a < *(const double *)b);
}

// The cameras see `drift` pixels more shift than there truly is, and the scene's shifts include it.
static inline Reading reading_of(Answer answer, double drift) {
  static double distances[PIXELS], shifts[PIXELS], errors[PIXELS];
  size_t count = 0;
  for (int i = 0; i < PIXELS; i++) {
    if (answer.distances[i] == depth_unknown_distance) continue;
    distances[count] = answer.distances[i];
    shifts[count] = answer.shifts[i];
    errors[count++] = fabs(answer.distances[i] - distance_of(true_shift(&answer.scene, i % WIDTH, i / WIDTH) - drift));
  }
  if (count == 0) return (Reading){0};

  qsort(distances, count, sizeof *distances, by_size);
  qsort(shifts, count, sizeof *shifts, by_size);
  qsort(errors, count, sizeof *errors, by_size);
  return (Reading){distances[count / 2], shifts[count / 2], errors[count / 2], errors[count * 95 / 100]};
}

#endif
