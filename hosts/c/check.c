// Tests the built library from C: the numbers of its refusals, its size limits, two images in one
// buffer and its fingerprint.
#include "plain.h"
#include "scenes/survey.h"

_Static_assert(depth_Problem_workspace_too_small == 7 && depth_Problem_bad_cameras == 8
  && depth_Problem_bad_max_distance == 9 && depth_Problem_bad_min_neighbors == 10
  && depth_Problem_bad_shift_correction == 11 && depth_Problem_bad_min_contrast == 12, "refusals keep their numbers");

static double percent_found(int width, int height, double shift, int shift_count) {
  Surface wall = {.width = 200000, .height = 65535, .shift = shift};
  Scene scene = {width, height, &wall, 1, 0};
  return score(measure(shoot(scene), defaults(shift_count)), inside_border(scene, SEEN)).shifts.right.percent;
}

static void check_limits(void) {
  expect(percent_found(65535, 12, 5, 32) > 95, "the widest frame is matched");
  expect(percent_found(40, 65535, 5, 32) > 85, "the tallest frame is matched");
  expect(percent_found(4000, 16, 3000, 65535) > 90, "a large shift is found");
}

static uint16_t *copy_of(const uint16_t *output) { return memcpy(allocate(2 * PIXELS), output, 2 * PIXELS); }

// The images interleave, which is allowed since neither is written.
static void check_side_by_side(void) {
  Shot apart = shoot(SCENE(NOISE, wall_at(40)));
  Answer answer = measure(apart, defaults(SHIFT_COUNT));
  uint16_t *shifts = copy_of(answer.shifts), *confidences = copy_of(answer.confidences), *distances = copy_of(answer.distances);

  uint8_t *both = allocate(2 * PIXELS);
  Shot together = {apart.scene, both, both + WIDTH, 2 * WIDTH};
  for (int y = 0; y < HEIGHT; y++) {
    memcpy(together.left + y * together.stride, apart.left + y * apart.stride, WIDTH);
    memcpy(together.right + y * together.stride, apart.right + y * apart.stride, WIDTH);
  }
  answer = measure(together, defaults(SHIFT_COUNT));
  expect(memcmp(answer.shifts, shifts, 2 * PIXELS) == 0 && memcmp(answer.confidences, confidences, 2 * PIXELS) == 0
    && memcmp(answer.distances, distances, 2 * PIXELS) == 0, "images in one buffer get the answers that they get in two");
  expect(score(answer, WHOLE_FRAME).distances.known.count == 281346 && reading_of(answer, 0).distance == 1500, "their wall is measured");
}

static uint64_t fingerprint(const uint16_t *shifts, const uint16_t *confidences, int pixels) {
  uint64_t hash = 0;
  for (int i = 0; i < pixels; i++) hash = (hash * 48271 + shifts[i] * 1000 + confidences[i]) % 2147483647;
  return hash;
}

// Stet's tests run vector code a lane at a time. This checks the real instructions against the plain
// matcher, which gets the same fingerprint for the same frame in depth.tests.
static void check_fingerprint(void) {
  enum { COLUMNS = 100, ROWS = 12, SIZE = COLUMNS * ROWS, FINGERPRINT = 215382555 };
  uint8_t left[SIZE], right[SIZE];
  uint64_t state = 1;
  for (int i = 0; i < SIZE; i++) {
    state = state * 48271 % 2147483647;
    left[i] = state % 7;
  }
  for (int i = 0; i < SIZE; i++) right[i] = left[(i + (i % COLUMNS < 20 ? 66 : 15 + i / COLUMNS / 4)) % SIZE];

  Shot shot = {{.width = COLUMNS, .height = ROWS}, left, right, COLUMNS};
  Setup setup = defaults(70);
  setup.settings = (depth_Settings){.shift_count = 70, .step_penalty = 12, .jump_penalty = 60, .min_confidence = 1};
  Answer answer = measure(shot, setup);
  expect(fingerprint(answer.shifts, answer.confidences, SIZE) == FINGERPRINT, "the vector code gives the plain matcher's answers");

  depth_Frame frame = frame_of(shot);
  uint16_t *plain_shifts = allocate(2 * SIZE), *plain_confidences = allocate(2 * SIZE);
  plain_match(&frame, &setup.settings, plain_shifts, plain_confidences);
  expect(fingerprint(plain_shifts, plain_confidences, SIZE) == FINGERPRINT, "the plain matchers in C and in Stet agree");
}

int main(void) {
  check_limits();
  check_side_by_side();
  check_fingerprint();
  return failures > 0;
}
